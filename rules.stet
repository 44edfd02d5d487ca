// The terms that Link's claims use. Each that takes two Links compares one before and after a call.
part of heartbeats

// A link that goes down starts a new attempt, so the echo that holds it up is always of a packet
// that was sent since.
spec fn restarts_attempt(before: Link, after: Link, changes: [Change]) -> Bool {
  falls = changes.any(change => change.before.state != :down and change.after.state == :down)
  after.phase.attempt_serial == if falls { before.next_serial } else { before.phase.attempt_serial }
}

// What every call that edits a link promises about the changes that it returns.
spec fn is_reported(before: Link, after: Link, now: MonotonicTime, changes: [Change]) -> Bool {
  reports_all(before, after, changes)
    and keeps_time(before, after, now, changes)
    and restarts_attempt(before, after, changes)
    and remembers_silence(before, after, changes)
    and tells_peer(before, after, changes)
}

// The peer never has to wait for a heartbeat to learn that our state has moved.
spec fn tells_peer(before: Link, after: Link, changes: [Change]) -> Bool {
  has_sent = after.next_serial > before.next_serial
  has_sent or after.has_news() or not changes.any(change => moves_state(change))
}

// We say that we've timed out from when silence brings us down until our state next moves.
spec fn remembers_silence(before: Link, after: Link, changes: [Change]) -> Bool {
  after.phase.timed_out
    == ((before.phase.timed_out or changes.any(change => change.diagnosis == :silence))
      and changes.all(change => change.diagnosis == :silence or not moves_state(change)))
}

spec fn moves_state(change: Change) -> Bool { change.before.state != change.after.state }

// Sending slows down only to an interval that the peer has just asked for, or has just confirmed.
spec fn slows_only_by_consent(before: Link, after: Link) -> Bool {
  interval = after.status().outgoing.interval
  if interval <= before.status().outgoing.interval { return true }

  heard = after.peer.heard else return false
  is_confirmed = before.rates.unconfirmed_serial is some(serial)
    and heard.packet.echo is some(echo)
    and echo.sender == before.id
    and serial <= echo.serial < before.next_serial

  after.peer.heard != before.peer.heard
    and (interval == heard.packet.rates.receive_interval
      or (is_confirmed and interval == before.rates.stated.send_interval))
}

// Silence is reported by the first call at or after the deadline, as of the deadline, and never at
// any other time. Every other change is as of the call.
spec fn keeps_time(before: Link, after: Link, now: MonotonicTime, changes: [Change]) -> Bool {
  if after.clock != max(before.clock, now) { return false }
  if before.deadline() is some(deadline) and after.clock >= deadline {
    changes is [first, ..]
      and first.diagnosis == :silence
      and first.at == deadline
      and first.after.state == :down
      and changes[1..].all(change => change.diagnosis != :silence and change.at == after.clock)
  } else {
    changes.all(change => change.diagnosis != :silence and change.at == after.clock)
  }
}

// The changes lead from the old status to the new one, with no gaps and no empty steps. But stating
// a key can leave the status looking the same, if two keys share a fingerprint.
spec fn reports_all(before: Link, after: Link, changes: [Change]) -> Bool {
  if changes.size == 0 { return after.status() == before.status() }

  changes[0].before == before.status()
    and changes[changes.size - 1].after == after.status()
    and (every i in 1..changes.size { changes[i].before == changes[i - 1].after })
    and every change in changes {
      (change.before != change.after or change.diagnosis == :key_proposed)
        and fits_its_diagnosis(change)
    }
}

spec fn fits_its_diagnosis(change: Change) -> Bool {
  states = (change.before.state, change.after.state)
  match change.diagnosis {
    :peer_heard => states == (:down, :connecting)
    :both_ways_confirmed => states is (:down | :connecting, :up)
    :silence | :peer_restarted | :peer_disabled => states is (:connecting | :up, :down)
    :peer_cannot_hear_us | :peer_went_down => states == (:up, :down)
    :disabled => states.0 != :disabled and states.1 == :disabled
    :enabled => states == (:disabled, :down)
    :rates_proposed => states.0 == states.1 and change.after.unconfirmed is not none
    :rates_confirmed => states.0 == states.1
      and change.before.unconfirmed is not none
      and change.after.unconfirmed is none
    :peer_stated_rates =>
      states.0 == states.1 and change.before.unconfirmed == change.after.unconfirmed
    :key_proposed => states.0 == states.1 and change.after.keys.size > 1
    :key_removed => states.0 == states.1 and change.after.keys.size == change.before.keys.size - 1
    :key_confirmed =>
      states.0 == states.1 and change.before.keys.size > 1 and change.after.keys.size == 1
  }
}

// A tick sends news and answers at once, in one packet. Otherwise it sends nothing in the first
// three quarters of an interval, and always sends in the last tenth.
spec fn keeps_pace(before: Link, after: Link, is_sending: Bool) -> Bool {
  if after.has_news() or after.owes_answer() { return false }
  if is_sending and after.sent?.at != after.clock { return false }
  if not is_sending and after.sent != before.sent { return false }

  last = before.sent else return is_sending
  if after.has_news_since(last) or before.owes_answer() { return is_sending }
  if after.clock == MonotonicTime.distant_future() { return true }

  waited = (after.clock - last.at).micros()
  interval = after.heartbeat_micros(last)
  if is_sending { waited >= interval * 3 / 4 } else { waited < interval * 9 / 10 }
}

// Heartbeats keep to the agreed interval. But an end that's down or disabled waits no longer than
// its last packet said. If it doubts the packet that it goes by, it also waits no longer than it
// had been in doubt, or than its own interval.
internal spec fn Link.heartbeat_micros(self, last: Sent) -> Int {
  agreed = @status().outgoing.interval.micros()
  if @state() is :connecting | :up { return agreed }

  promised = min(agreed, last.packet.rates.send_interval.micros())
  since = @peer.doubted_at else return promised
  min(promised, max((last.at - since).micros(), @rates.in_force.send_interval.micros()))
}

// A packet has the next number, echoes the last one that we accepted, and says how things stand.
spec fn tells_truth(link: Link, packet: Packet) -> Bool {
  packet.stamp.sender == link.id
    and packet.stamp.serial == link.next_serial - 1
    and packet.echo == link.peer.heard?.packet.stamp
    and packet.state == link.state()
    and packet.timed_out == link.phase.timed_out
    and gives_rates(link, packet)
}

// A packet has the stated rates, but doesn't promise to send faster than the peer can receive.
spec fn gives_rates(link: Link, packet: Packet) -> Bool {
  stated = link.rates.stated
  packet.rates.send_interval == pace_of(link)
    and packet.rates.receive_interval == stated.receive_interval
    and packet.rates.misses == stated.misses
}

spec fn pace_of(link: Link) -> Duration {
  max(link.rates.stated.send_interval, link.peer.heard?.packet.rates.receive_interval else 0s)
}

// Whether our state, or a live link's pace, differs from what we last told the peer, or we've gone
// down or stated new rates, or stated or removed a key, since.
internal spec fn Link.has_news(self) -> Bool { @has_news_since(@sent) }

spec fn Link.has_news_since(self, last: Sent?) -> Bool {
  packet = last?.packet else return true
  packet.state != @state()
    or (@state() is :connecting | :up and packet.rates.send_interval != pace_of(self))
    or packet.stamp.serial < @phase.attempt_serial
    or (@rates.unconfirmed_serial is some(first) and packet.stamp.serial < first)
    or (@signer?.keyring.unconfirmed_serial is some(first) and packet.stamp.serial < first)
    or (@removal_serial is some(first) and packet.stamp.serial < first)
}

// Whether a packet has earned an answer since we last sent one.
internal spec fn Link.owes_answer(self) -> Bool { @answer?.serial == @next_serial }

// A packet that we don't accept earns an answer if we would have when disabled, or if it was
// overtaken by one that we doubt. One that we accept earns it if we stay down or disabled, with a
// pace that we have yet to give. But none does within our own send interval of another.
spec fn limits_answers(before: Link, after: Link, packet: Packet) -> Bool {
  state = before.state_at(after.clock)
  is_deserving = if deserves_hearing(before, state, packet) {
    state is :down | :disabled
      and after.state() == state
      and before.sent is some(sent)
      and sent.packet.rates.send_interval != pace_of(after)
  } else {
    deserves_hearing(before, :disabled, packet) or is_doubtfully_old(before, packet)
  }

  is_too_soon = before.answer is some(last)
    and after.clock - last.earned_at < after.rates.in_force.send_interval

  if is_deserving and not is_too_soon {
    after.owes_answer() and after.answer?.earned_at == after.clock
  } else {
    after.answer == before.answer
  }
}

// A packet is either accepted, or does nothing but let time pass and perhaps earn an answer.
spec fn takes_only_news(before: Link, after: Link, packet: Packet, changes: [Change]) -> Bool {
  if deserves_hearing(before, before.state_at(after.clock), packet) {
    after.peer.heard is some(heard)
      and heard.packet == packet
      and heard.at == after.clock
      and heard.next_serial == before.next_serial
  } else {
    after.peer.heard == before.peer.heard
      and after.rates == before.rates
      and changes.all(change => change.diagnosis == :silence)
  }
}

// We keep the front of an accepted packet just if the link is signed.
spec fn keeps_front(before: Link, after: Link, bytes: [u8]) -> Bool {
  if after.peer.heard == before.peer.heard { return true }
  front = after.peer.heard?.front else return after.signer is none
  after.signer is not none and front[..] == bytes.slice(0, 86)
}

// The peer's later packets are accepted. So is any that echoes one which we sent after last hearing
// the peer, since that shows a restart. Without that echo, another id only gets a hearing while
// we're timing nobody, and not if we know that the packet is old. Unless we're down, that includes
// any from a run that was outlived. And while we're timing nobody, a packet that we doubt doesn't
// shut out one whose echo shows a forgery.
spec fn deserves_hearing(link: Link, state: State, packet: Packet) -> Bool {
  if packet.stamp.sender == link.id { return false }
  last = link.peer.heard else return true
  shows_restart = packet.echo is some(echo)
    and echo.sender == link.id
    and last.next_serial <= echo.serial < link.next_serial

  if packet.stamp.sender == last.packet.stamp.sender {
    shows_forgery = is_doubtfully_old(link, packet)
      and packet.echo is some(echo)
      and echo.sender == link.id
      and echo.serial >= link.next_serial

    shows_restart
      or packet.stamp.serial > last.packet.stamp.serial
      or (state is :down | :disabled and shows_forgery)
  } else {
    is_old = link.peer.former is some(former)
      and packet.stamp.sender == former.stamp.sender
      and ((former.was_outlived and state != :down) or packet.stamp.serial <= former.stamp.serial)

    shows_restart or (state is :down | :disabled and not is_old)
  }
}

spec fn is_doubtfully_old(link: Link, packet: Packet) -> Bool {
  link.peer.doubted_at is not none
    and link.peer.heard is some(last)
    and packet.stamp.sender == last.packet.stamp.sender
    and packet.stamp.serial < last.packet.stamp.serial
}

// Whether we'd still be connecting or up at this time, if nothing more were heard.
spec fn Link.is_timing(self, now: MonotonicTime) -> Bool {
  @deadline() is some(deadline) and now < deadline
}

// The state that we'd be in at this time, if nothing more were heard.
internal spec fn Link.state_at(self, now: MonotonicTime) -> State {
  if @deadline() is some(deadline) and now >= deadline { :down } else { @state() }
}

// An accepted packet moves the state just when it shows a cause, and the diagnosis names that
// cause.
spec fn names_cause(before: Link, after: Link, packet: Packet, changes: [Change]) -> Bool {
  if not deserves_hearing(before, before.state_at(after.clock), packet) { return true }
  if cause_shown(before, after.clock, packet) is some(cause) {
    return changes.last()?.diagnosis == cause
      and changes.all(change => change.diagnosis == :silence or change.diagnosis == cause)
  }

  // The key's diagnosis outranks the rates'.
  if after.keys().size < before.keys().size {
    return changes.last()?.diagnosis == :key_confirmed
      and changes.all(change => change.diagnosis is :silence | :key_confirmed)
  }

  changes.all(change => match change.diagnosis {
    :silence | :rates_confirmed => true
    :peer_stated_rates =>
      packet.rates != before.peer.heard?.packet.rates and after.rates == before.rates
    else => false
  })
}

// Why an accepted packet should move the state, if it should.
spec fn cause_shown(link: Link, now: MonotonicTime, packet: Packet) -> Diagnosis? {
  if link.state() == :disabled { return none }
  hears_us = packet.echo is some(echo)
    and echo.sender == link.id
    and link.phase.attempt_serial <= echo.serial < link.next_serial

  if not link.is_timing(now) {
    if packet.state == :down { return :peer_heard }

    // If we've only just timed out, the peer can't have heard anything that we sent since.
    is_answer = link.state() == :down and packet.state == :connecting and hears_us
    return if is_answer { :both_ways_confirmed } else { none }
  }

  is_same_run = link.peer.heard is some(last)
    and packet.stamp.sender == last.packet.stamp.sender
    and packet.stamp.serial > last.packet.stamp.serial

  if not is_same_run { return :peer_restarted }
  if packet.state == :disabled { return :peer_disabled }
  if packet.state != :down and hears_us {
    return if link.state() == :up { none } else { :both_ways_confirmed }
  }

  if link.state() == :connecting { return none }
  if packet.state == :down and not packet.timed_out {
    :peer_went_down
  } else {
    :peer_cannot_hear_us
  }
}

// Our new rates come into force as soon as an accepted packet echoes one that carried them, and
// never otherwise.
spec fn confirms_by_echo(before: Link, after: Link) -> Bool {
  is_confirmed = before.rates.unconfirmed_serial is some(serial)
    and after.peer.heard != before.peer.heard
    and after.peer.heard?.packet.echo is some(echo)
    and echo.sender == before.id
    and serial <= echo.serial < before.next_serial

  if not is_confirmed { return after.rates == before.rates }
  after.rates.stated == before.rates.stated and after.rates.unconfirmed_serial is none
}

// The keys that we hold, oldest first.
internal spec fn Link.keys(self) -> [Key] {
  if @signer is some(signer) { signer.keyring.keys } else { [] }
}

// Whether bytes are signed as this link asks, if it does.
internal spec fn Link.is_genuine(self, bytes: [u8]) -> Bool {
  if @signer is some(signer) { signer.is_from_peer(bytes) } else { true }
}

// The part of a packet that says the same whether it's signed or not.
internal spec fn Link.heartbeat_in(self, bytes: [u8]) -> [u8] {
  if @signer is not none and bytes.size >= 54 { bytes[2..54] } else { bytes }
}

spec fn Link.may_state(self, key: [u8]) -> Bool {
  @signer is not none
    and key.size == 32
    and (@keys().size < 4 or any held in @keys() { held.has_bytes(key) })
}

// Stating a key is reported, and is news, unless it's already the newest.
spec fn proposes_key(before: Link, after: Link, key: [u8], changes: [Change]) -> Bool {
  was = before.signer?.keyring else return false
  now = after.signer?.keyring else return false
  now.newest().has_bytes(key)
    and is_key_proposal(was, now, now.newest(), before.next_serial)
    and changes.all(change => change.diagnosis is :silence | :key_proposed)
    and if was.newest().has_bytes(key) {
      changes.all(change => change.diagnosis == :silence)
    } else {
      changes.last()?.diagnosis == :key_proposed and after.has_news()
    }
}

// Whether the key in this place has the fingerprint, and no newer one does.
spec fn Link.is_named(self, place: Int, fingerprint: Fingerprint) -> Bool {
  keys = @keys()
  0 <= place < keys.size
    and keys[place].fingerprint == fingerprint
    and every later in place + 1..keys.size { keys[later].fingerprint != fingerprint }
}

// Why a removal is refused, if it is.
spec fn Link.objection(self, fingerprint: Fingerprint, now: MonotonicTime) -> BadRemoval? {
  if @signer is none { return :unsigned_link }
  if every key in @keys() { key.fingerprint != fingerprint } { return :key_not_held }
  if @keys().size == 1 { return :only_key }

  is_in_use = any place, key in @keys() { @is_named(place, fingerprint) and @relies_on(key) }

  if is_in_use and @is_timing(max(@clock, now)) { :key_in_use } else { none }
}

internal spec fn Link.relies_on(self, key: Key) -> Bool {
  @reliance.unechoed_serial is not none or @reliance.keys.has(key)
}

// After a removal while we're down or disabled, every key is in use until the peer has heard of it.
// A removal on a live link leaves the same keys in use.
spec fn relies_on_all_if_forced(before: Link, after: Link) -> Bool {
  after.reliance.keys == before.reliance.keys
    and after.reliance.unechoed_serial
      == if after.phase.is_live() { before.reliance.unechoed_serial } else { before.next_serial }
}

// A removal puts the last accepted packet in doubt, and makes us forget the former peer, just if we
// don't now hold the key that signed its packet as the newest.
spec fn doubts_unvouched(before: Link, after: Link) -> Bool {
  signer = after.signer else return false
  is_vouched_for = before.peer.heard?.front is some(front) and signer.vouches_for_spec(front)
  is_doubted = before.peer.heard is not none and not is_vouched_for
  is_kept = before.peer.former?.front is some(front) and signer.vouches_for_spec(front)
  after.peer.doubted_at == (if is_doubted { after.clock } else { none })
    and after.peer.former == if is_kept { before.peer.former } else { none }
}

// A removal takes just the key that was named, is reported, and is news.
spec fn removes_key(
  before: Link,
  after: Link,
  fingerprint: Fingerprint,
  changes: [Change],
) -> Bool {
  was = before.signer?.keyring else return false
  now = after.signer?.keyring else return false
  changes.last()?.diagnosis == :key_removed
    and changes.all(change => change.diagnosis is :silence | :key_removed)
    and after.has_news()
    and any place in 0..was.keys.size {
      before.is_named(place, fingerprint) and is_key_removal(was, now, place, before.next_serial)
    }
}

// We drop our older keys as soon as an accepted packet has our newest for its own newest, and
// echoes one that we sent since that key last became our newest. No other packet drops a key.
spec fn confirms_key_by_echo(before: Link, after: Link, bytes: [u8]) -> Bool {
  signer = before.signer else return after.signer is none
  is_confirmed = signer.keyring.unconfirmed_serial is some(serial)
    and after.peer.heard != before.peer.heard
    and signer.shares_newest_key_spec(bytes)
    and after.peer.heard?.packet.echo is some(echo)
    and echo.sender == before.id
    and serial <= echo.serial < before.next_serial

  if is_confirmed {
    after.keys() == [signer.keyring.newest()]
  } else {
    after.signer == before.signer
  }
}

// A packet whose newest key was the peer's newest too, in the packet that it echoes, puts that key
// in use. A tick changes the keys in use in no other way.
spec fn relies_on_offer(before: Link, after: Link, is_sending: Bool) -> Bool {
  was = before.reliance
  now = after.reliance
  now.unechoed_serial == was.unechoed_serial
    and if is_sending
        and before.signer is some(signer)
        and signer.keyring.keys.size > 1
        and before.peer.heard?.front is some(front)
        and signer.shares_newest_key_spec(front)
        and not was.keys.has(signer.keyring.newest()) {
          now.keys == was.keys + [signer.keyring.newest()]
        } else {
          now.keys == was.keys
        }
}

// A key that signed an accepted packet stays in use for as long as we hold it. It comes into use if
// either end wasn't up, if the peer had yet to catch up with our keys, or if the packet confirms
// it.
spec fn relies_on_shared_keys(before: Link, after: Link, bytes: [u8]) -> Bool {
  if after.peer.heard == before.peer.heard { return after.reliance == before.reliance }
  signer = after.signer else return true
  is_afresh = before.state() != :up
    or after.peer.heard?.packet.state != :up
    or before.reliance.unechoed_serial is not none
    or after.keys().size < before.keys().size

  every key in after.keys() {
    if (is_afresh or before.reliance.keys.has(key)) and signer.is_signed_with_spec(key, bytes) {
      after.reliance.keys.has(key)
    }
  }
}
