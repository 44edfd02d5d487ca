// How a packet from the peer moves the state of a link. With two ends A and B, the three steps are:
//
//   1. A says `down`. B hears that, and is connecting.
//   2. B says `connecting`, and echoes A's packet. A hears that, and is up.
//   3. A says `up`, and echoes B's packet. B hears that, and is up.
import ./report { Diagnosis }
import ./wire { State }

// What a packet shows about the peer.
pub type Evidence =
  // It's down, and is ready for the first step.
  | starting

  // It's down, because it stopped hearing us.
  | timed_out

  // It's connecting or up, and echoes a packet that we sent since we last went down.
  | answering
  | established

  // It's connecting or up, but has no such echo.
  | unproven

  // It has taken the place of the peer that we were connecting to, or up with.
  | restarted

  // Its owner has taken it down on purpose.
  | disabled

pub data Move { to: State, diagnosis: Diagnosis }

// Returns none if the state stays as it is. An end that's down ignores a peer that's still up, so
// that the peer learns of the outage.
pub table next_move(state: State, peer: Evidence) -> Move? {
  :disabled   | _                                    => none
  :down       | :disabled                            => none
  _           | :disabled                            => Move { to: :down, diagnosis: :peer_disabled }
  :down       | :starting or :timed_out              => Move { to: :connecting, diagnosis: :peer_heard }
  :down       | :answering                           => Move { to: :up, diagnosis: :both_ways_confirmed }
  :down       | :established or :unproven            => none
  :connecting | :answering or :established           => Move { to: :up, diagnosis: :both_ways_confirmed }
  :connecting | :starting or :timed_out or :unproven => none
  :up         | :answering or :established           => none
  :up         | :timed_out or :unproven              => Move { to: :down, diagnosis: :peer_cannot_hear_us }
  :up         | :starting                            => Move { to: :down, diagnosis: :peer_went_down }
  _           | :restarted                           => Move { to: :down, diagnosis: :peer_restarted }
}

pub data Phase {
  state: State = :down,

  // Our first packet since we last went down. An echo of an earlier one proves nothing now.
  attempt_serial: Size = 0,

  // Whether silence is why we're down, which the peer needs for its diagnosis.
  timed_out: Bool = false,
}

// Whether we're timing a peer.
pub fn Phase.is_live(self) -> Bool { @state is :connecting | :up }

pub fn Phase.after(self, move: Move, next_serial: Size) -> Phase {
  Phase {
    state: move.to,
    attempt_serial: if move.to == :down { next_serial } else { @attempt_serial },
    timed_out: move.diagnosis == :silence,
  }
}
