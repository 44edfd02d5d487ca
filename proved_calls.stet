// What the proofs do to a link. This file is only here for those.
import ./heartbeats { Fingerprint, Rates }

// What a new end is made with.
pub data Start { id: u64, rates: Rates, now: MonotonicTime }

// Each call that edits a link. A proof about one end gives it any bytes for a packet. A proof about
// two names the packet by its place among those that the peer has sent.
pub type Call<Received: Owned> =
  | tick(u64)
  | receive(Received)
  | set_rates(Rates)
  | set_key(List<u8>)
  | remove_key(Fingerprint)
  | disable
  | enable

// Something that one of two ends does, and the time by its own clock.
pub data Step<Action: Owned> { is_first_end: Bool, now: MonotonicTime, action: Action }
