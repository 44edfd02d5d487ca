// Which of our keys the peer may be counting on. Removing one of those could leave a live link with
// no key in common, and removing any other can't.
//
// That the peer holds another of our keys isn't enough, since its owner may be removing that one
// just now. So both ends keep the key that they came up with or last confirmed, and each keeps any
// that the other may have confirmed since.
//
// Two ends only take the same key for the one that they came up with if it signs all the packets
// that either may yet go by. An end that has just started, or has removed a key while its link
// wasn't live, can't count on that. So it keeps every key until the peer has caught up.
import ./keyring { Key }
import ./signing { Front, Signer }

pub type Reliance {
  pub readonly keys: List<Key> = [],

  // Whether the newest key in the peer's last accepted packet was ours too, when we last compared
  // them. It saves an HMAC for each packet that we send, and is out of date from when our newest
  // key changes until we next send or accept one.
  pub readonly newest_keys_matched: Bool = false,

  // Our first packet since we started or last forced a key out, until the peer has caught up.
  pub readonly unechoed_serial: Size? = 0,

  // The key that we were made with, unless we've forced any out. A peer that has it has caught up,
  // even with no echo.
  first_key: Key? = none,
}

// Whether `newest_keys_matched` is right. It needn't be until the first packet with a new key.
pub spec fn Reliance.is_current(self, signer: Signer, next_serial: Int, heard: Front?) -> Bool {
  if signer.keyring.unconfirmed_serial is some(first) and first < next_serial {
    @newest_keys_matched == (heard is some(front) and signer.shares_newest_key_spec(front))
  }
}

pub fn Reliance.new(take first_key: Key? = none) -> Reliance { Reliance { first_key } }

pub fn Reliance.is_in_use(self, key: Key) -> Bool { @unechoed_serial is not none or @has(key) }

fn Reliance.has(self, key: Key) -> Bool { @keys.any(needed => needed.is_same(key)) }

// Takes note that a key was removed while we were down or disabled.
pub fn Reliance.force(edit self, next_serial: Size) {
  @unechoed_serial = next_serial
  @first_key = none
}

// Takes note that the peer has echoed `unechoed_serial`, or a later packet.
pub fn Reliance.catch_up(edit self) { @unechoed_serial = none }

// For when any key that we hold may be the one that the link runs on.
pub fn Reliance.reset(edit self, signer: Signer) { @keys = signer.keyring.keys }

// Takes note of a packet that we've accepted.
pub fn Reliance.hear(edit self, signer: Signer, bytes: [u8], shares_newest_key: Bool) {
  proved require signing.is_laid_out(bytes)

  claim @newest_keys_matched == shares_newest_key
  claim if signer.keyring.keys.size > 1 and signer.is_undamaged_spec(bytes) {
    every key in signer.keyring.keys { @keys.has(key) == signer.is_signed_with_spec(key, bytes) }
  } else {
    @keys == old @keys
  }

  claim @first_key == old @first_key
  claim @unechoed_serial
    == if @first_key is some(first) and @keys == [first] { none } else { old @unechoed_serial }

  @newest_keys_matched = shares_newest_key
  if signer.keyring.keys.size > 1 and signer.is_undamaged(bytes) {
    @keys.clear()
    for key in signer.keyring.keys {
      invariant every each in @keys { signer.is_signed_with_spec(each, bytes) }

      if signer.is_signed_with(key, bytes) { @keys.push(key) }
    }
  }

  if @unechoed_serial is none { return }
  if @first_key is some(first) and @keys is [only] and only.is_same(first) { @catch_up() }
}

// Takes note of a packet that we send. If it has the same newest key as the one that it echoes, the
// peer may confirm that key and drop the rest, before we hear of it.
pub fn Reliance.send(edit self, signer: Signer, serial: Size, heard: Front?) {
  first = signer.keyring.unconfirmed_serial else return
  newest = signer.keyring.newest()
  if serial == first {
    @newest_keys_matched = heard is some(front) and signer.is_signed_as_newest(newest, front)
  }

  if @newest_keys_matched and not @has(newest) { @keys.push(newest) }
}
