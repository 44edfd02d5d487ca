// What each call promises about time and silence, and about the changes that it reports.
part of heartbeats

// What every call that edits a link promises about the changes that it returns.
spec fn is_reported(before: Link, after: Link, now: MonotonicTime, changes: [Change]) -> Bool {
  reports_all(before, after, changes)
    and keeps_time(before, after, now, changes)
    and restarts_attempt(before, after, changes)
    and remembers_silence(before, after, changes)
    and tells_peer(before, after, changes)
}

// The changes lead from the old status to the new one, with no gaps and no empty steps. But stating
// a key can leave the status looking the same, if two keys share a fingerprint.
spec fn reports_all(before: Link, after: Link, changes: [Change]) -> Bool {
  if changes.size == 0 { return after.status() == before.status() }

  changes[0].before == before.status()
    and changes[changes.size - 1].after == after.status()
    and (every i in 1..changes.size { changes[i].before == changes[i - 1].after })
    and every change in changes {
      (change.before != change.after or change.diagnosis == :key_proposed)
        and fits_its_diagnosis(change)
    }
}

spec fn fits_its_diagnosis(change: Change) -> Bool {
  states = (change.before.state, change.after.state)
  match change.diagnosis {
    :peer_heard => states == (:down, :connecting)
    :both_ways_confirmed => states is (:down | :connecting, :up)
    :silence | :peer_restarted | :peer_disabled => states is (:connecting | :up, :down)
    :peer_cannot_hear_us | :peer_went_down => states == (:up, :down)
    :disabled => states.0 != :disabled and states.1 == :disabled
    :enabled => states == (:disabled, :down)
    :rates_proposed => states.0 == states.1 and change.after.unconfirmed is not none
    :rates_confirmed => states.0 == states.1
      and change.before.unconfirmed is not none
      and change.after.unconfirmed is none
    :peer_stated_rates =>
      states.0 == states.1 and change.before.unconfirmed == change.after.unconfirmed
    :key_proposed => states.0 == states.1 and change.after.keys.size > 1
    :key_removed => states.0 == states.1 and change.after.keys.size == change.before.keys.size - 1
    :key_confirmed =>
      states.0 == states.1 and change.before.keys.size > 1 and change.after.keys.size == 1
  }
}

spec fn moves_state(change: Change) -> Bool { change.before.state != change.after.state }

// Silence is reported by the first call at or after the deadline, as of the deadline, and never at
// any other time. Every other change is as of the call.
spec fn keeps_time(before: Link, after: Link, now: MonotonicTime, changes: [Change]) -> Bool {
  if after.clock != max(before.clock, now) { return false }
  if before.deadline() is some(deadline) and after.clock >= deadline {
    changes is [first, ..]
      and first.diagnosis == :silence
      and first.at == deadline
      and first.after.state == :down
      and changes[1..].all(change => change.diagnosis != :silence and change.at == after.clock)
  } else {
    changes.all(change => change.diagnosis != :silence and change.at == after.clock)
  }
}

// Whether we'd still be connecting or up at this time, if nothing more were heard.
spec fn Link.is_timing(self, now: MonotonicTime) -> Bool {
  @deadline() is some(deadline) and now < deadline
}

// The state that we'd be in at this time, if nothing more were heard.
internal spec fn Link.state_at(self, now: MonotonicTime) -> State {
  if @deadline() is some(deadline) and now >= deadline { :down } else { @state() }
}

// A link that goes down starts a new attempt, so the echo that holds it up is always of a packet
// that was sent since.
spec fn restarts_attempt(before: Link, after: Link, changes: [Change]) -> Bool {
  falls = changes.any(change => change.before.state != :down and change.after.state == :down)
  after.phase.attempt_serial == if falls { before.next_serial } else { before.phase.attempt_serial }
}

// We say that we've timed out from when silence brings us down until our state next moves.
spec fn remembers_silence(before: Link, after: Link, changes: [Change]) -> Bool {
  after.phase.timed_out
    == ((before.phase.timed_out or changes.any(change => change.diagnosis == :silence))
      and changes.all(change => change.diagnosis == :silence or not moves_state(change)))
}

// The peer never has to wait for a heartbeat to learn that our state has moved.
spec fn tells_peer(before: Link, after: Link, changes: [Change]) -> Bool {
  has_sent = after.next_serial > before.next_serial
  has_sent or after.has_news() or not changes.any(change => moves_state(change))
}
