// How keys are stated, confirmed and removed, and which of them are in use.
part of heartbeats

// The keys that we hold, oldest first.
internal spec fn Link.keys(self) -> [Key] {
  if @signer is some(signer) { signer.keyring.keys } else { [] }
}

spec fn Link.may_state(self, key: [u8]) -> Bool {
  @signer is not none
    and key.size == 32
    and (@keys().size < 4 or any held in @keys() { held.has_bytes(key) })
}

// Stating a key is reported, and is news, unless it's already the newest.
spec fn proposes_key(before: Link, after: Link, key: [u8], changes: [Change]) -> Bool {
  was = before.signer?.keyring else return false
  now = after.signer?.keyring else return false
  now.newest().has_bytes(key)
    and is_key_proposal(was, now, now.newest(), before.next_serial)
    and changes.all(change => change.diagnosis is :silence | :key_proposed)
    and if was.newest().has_bytes(key) {
      changes.all(change => change.diagnosis == :silence)
    } else {
      changes.last()?.diagnosis == :key_proposed and after.has_news()
    }
}

// We drop our older keys as soon as an accepted packet has our newest for its own newest, and
// echoes one that we sent since that key last became our newest. No other packet drops a key.
spec fn confirms_key_by_echo(before: Link, after: Link, bytes: [u8]) -> Bool {
  signer = before.signer else return after.signer is none
  is_confirmed = signer.keyring.unconfirmed_serial is some(serial)
    and after.peer.heard != before.peer.heard
    and signer.shares_newest_key_spec(bytes)
    and after.peer.heard?.packet.echo is some(echo)
    and echo.sender == before.id
    and serial <= echo.serial < before.next_serial

  if is_confirmed {
    after.keys() == [signer.keyring.newest()]
  } else {
    after.signer == before.signer
  }
}

// Whether the key in this place has the fingerprint, and no newer one does.
spec fn Link.is_named(self, place: Int, fingerprint: Fingerprint) -> Bool {
  keys = @keys()
  0 <= place < keys.size
    and keys[place].fingerprint == fingerprint
    and every later in place + 1..keys.size { keys[later].fingerprint != fingerprint }
}

// Why a removal is refused, if it is.
spec fn Link.objection(self, fingerprint: Fingerprint, now: MonotonicTime) -> BadRemoval? {
  if @signer is none { return :unsigned_link }
  if every key in @keys() { key.fingerprint != fingerprint } { return :key_not_held }
  if @keys().size == 1 { return :only_key }

  is_in_use = any place, key in @keys() { @is_named(place, fingerprint) and @relies_on(key) }

  if is_in_use and @is_timing(max(@clock, now)) { :key_in_use } else { none }
}

// A removal takes just the key that was named, is reported, and is news.
spec fn removes_key(
  before: Link,
  after: Link,
  fingerprint: Fingerprint,
  changes: [Change],
) -> Bool {
  was = before.signer?.keyring else return false
  now = after.signer?.keyring else return false
  changes.last()?.diagnosis == :key_removed
    and changes.all(change => change.diagnosis is :silence | :key_removed)
    and after.has_news()
    and any place in 0..was.keys.size {
      before.is_named(place, fingerprint) and is_key_removal(was, now, place, before.next_serial)
    }
}

// A removal puts the last accepted packet in doubt, and makes us forget the former peer, just if we
// don't now hold the key that signed its packet as the newest.
spec fn doubts_unvouched(before: Link, after: Link) -> Bool {
  signer = after.signer else return false
  is_vouched_for = before.peer.heard?.front is some(front) and signer.vouches_for_spec(front)
  is_doubted = before.peer.heard is not none and not is_vouched_for
  is_kept = before.peer.former?.front is some(front) and signer.vouches_for_spec(front)
  after.peer.doubted_at == (if is_doubted { after.clock } else { none })
    and after.peer.former == if is_kept { before.peer.former } else { none }
}

internal spec fn Link.relies_on(self, key: Key) -> Bool {
  @reliance.unechoed_serial is not none or @reliance.keys.has(key)
}

// A key that signed an accepted packet stays in use for as long as we hold it. It comes into use if
// either end wasn't up, if the peer had yet to catch up with our keys, or if the packet confirms
// it.
spec fn relies_on_shared_keys(before: Link, after: Link, bytes: [u8]) -> Bool {
  if after.peer.heard == before.peer.heard { return after.reliance == before.reliance }
  signer = after.signer else return true
  is_afresh = before.state() != :up
    or after.peer.heard?.packet.state != :up
    or before.reliance.unechoed_serial is not none
    or after.keys().size < before.keys().size

  every key in after.keys() {
    if (is_afresh or before.reliance.keys.has(key)) and signer.is_signed_with_spec(key, bytes) {
      after.reliance.keys.has(key)
    }
  }
}

// A packet whose newest key was the peer's newest too, in the packet that it echoes, puts that key
// in use. A tick changes the keys in use in no other way.
spec fn relies_on_offer(before: Link, after: Link, is_sending: Bool) -> Bool {
  was = before.reliance
  now = after.reliance
  now.unechoed_serial == was.unechoed_serial
    and if is_sending
        and before.signer is some(signer)
        and signer.keyring.keys.size > 1
        and before.peer.heard?.front is some(front)
        and signer.shares_newest_key_spec(front)
        and not was.keys.has(signer.keyring.newest()) {
          now.keys == was.keys + [signer.keyring.newest()]
        } else {
          now.keys == was.keys
        }
}

// After a removal while we're down or disabled, every key is in use until the peer has heard of it.
// A removal on a live link leaves the same keys in use.
spec fn relies_on_all_if_forced(before: Link, after: Link) -> Bool {
  after.reliance.keys == before.reliance.keys
    and after.reliance.unechoed_serial
      == if after.phase.is_live() { before.reliance.unechoed_serial } else { before.next_serial }
}
