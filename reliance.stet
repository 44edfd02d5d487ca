// Which of our keys are in use, in that the peer may be counting on them. Removing one of those
// could leave a live link with no key in common, and removing any other can't.
//
// That the peer holds another of our keys isn't enough, since its owner may be removing that one
// just now. So these are in use:
//
//   - Every key, from when we start or force one out until the peer has caught up. Two ends only
//     take the same key for the one that they came up with if it signs all the packets that either
//     may yet go by, and until then we can't count on that. (`force_out` and `catch_up`)
//   - The key that we came up with or last confirmed. While we can't tell which that is, it's each
//     key that we held at the time, until a packet shows that the peer lacks it. (`hear`)
//   - Any key that the peer may have confirmed since. (`send`)
import ./keyring { Key }
import ./peer { Listener }
import ./signing { Arrival, Front, Signer }
import ./wire { Packet }

pub type Reliance {
  // The keys that are in use even once the peer has caught up.
  pub readonly keys: List<Key> = [],

  // Whether the newest key in the peer's last accepted packet was ours too, when we last compared
  // them. It saves an HMAC for each packet that we send, and is out of date from when our newest
  // key changes until we next send or accept one.
  pub readonly newest_keys_matched: Bool = false,

  // Our first packet since we started or last forced a key out, until the peer has caught up.
  pub readonly unechoed_serial: Size? = 0,

  // The key that we were made with, unless we've forced any out.
  first_key: Key? = none,
}

// Whether `newest_keys_matched` is right. It needn't be until the first packet with a new key.
pub spec fn Reliance.is_current(self, signer: Signer, next_serial: Int, heard: Front?) -> Bool {
  if signer.keyring.unconfirmed_serial is some(first) and first < next_serial {
    @newest_keys_matched == (heard is some(front) and signer.shares_newest_key_spec(front))
  }
}

pub fn Reliance.new(take first_key: Key? = none) -> Reliance { Reliance { first_key } }

// This is for a link that's connecting or up. On any other, no key is in use.
pub fn Reliance.is_in_use(self, key: Key) -> Bool { @unechoed_serial is not none or @has(key) }

fn Reliance.has(self, key: Key) -> Bool { @keys.any(needed => needed.is_same(key)) }

// Takes note that a key was removed while we were down or disabled.
pub fn Reliance.force_out(edit self, next_serial: Size) {
  @unechoed_serial = next_serial
  @first_key = none
}

// Takes note of a packet that we've accepted. `us` is our end as the packet found it, and `signer`
// has the keys that it left us with.
pub fn Reliance.hear(
  edit self,
  signer: Signer,
  arrival: Arrival,
  bytes: [u8],
  us: Listener,
  has_confirmed_key: Bool,
) {
  proved require signing.is_laid_out(bytes)

  claim @newest_keys_matched == arrival.shares_newest_key
  claim @first_key == old @first_key

  @newest_keys_matched = arrival.shares_newest_key

  // Until both ends are up, we can't know which key the peer was made with, or what it has removed.
  // It may have been down and come back, though we stayed up. So first we allow for any of ours.
  is_steady = us.state == :up and arrival.packet.state == :up and @unechoed_serial is none
  if has_confirmed_key or not is_steady { @keys = signer.keyring.keys }

  // Then the packet's signatures may rule some out.
  @narrow_to_signers(signer, bytes)

  // This comes last, since the packet with which the peer catches up isn't yet a steady one, and
  // since the keys that are left can show that it has.
  @catch_up(arrival.packet, us)
}

// If nobody can have damaged a packet's signatures, the keys in use are just those that signed it.
fn Reliance.narrow_to_signers(edit self, signer: Signer, bytes: [u8]) {
  proved require signing.is_laid_out(bytes)

  claim if signer.keyring.keys.size > 1 and signer.is_undamaged_spec(bytes) {
    every key in signer.keyring.keys { @keys.has(key) == signer.is_signed_with_spec(key, bytes) }
  } else {
    @keys == old @keys
  }

  claim identical(self, Reliance { ..old self, keys: @keys })

  if signer.keyring.keys.size > 1 and signer.is_undamaged(bytes) {
    @keys.clear()
    for key in signer.keyring.keys {
      invariant every each in @keys { signer.is_signed_with_spec(each, bytes) }

      if signer.is_signed_with(key, bytes) { @keys.push(key) }
    }
  }
}

// The peer has caught up once it echoes a packet that we sent since we started or forced a key out.
// If the link runs on the key that we were made with, it needs no echo.
fn Reliance.catch_up(edit self, packet: Packet, us: Listener) {
  spec is_echoed = old @unechoed_serial is some(serial) and us.is_echoed(packet, serial)
  spec is_on_first_key = old @first_key is some(first) and old @keys == [first]

  claim @unechoed_serial == if is_echoed or is_on_first_key { none } else { old @unechoed_serial }

  serial = @unechoed_serial else return
  if us.is_echoed(packet, serial)
      or (@first_key is some(first) and @keys is [only] and only.is_same(first)) {
    @unechoed_serial = none
  }
}

// Takes note of a packet that we send. If it has the same newest key as the one that it echoes,
// whose front is `heard`, the peer may confirm that key and drop the rest, before we hear of it.
pub fn Reliance.send(edit self, signer: Signer, serial: Size, heard: Front?) {
  first = signer.keyring.unconfirmed_serial else return
  newest = signer.keyring.newest()
  if serial == first {
    @newest_keys_matched = heard is some(front) and signer.is_signed_as_newest(newest, front)
  }

  if @newest_keys_matched and not @has(newest) { @keys.push(newest) }
}
