// The types that generated tests draw their keys and rates from.
import heartbeats { Interval, Rates }

// A key, by the value of its bytes. An end can hold all of these at once, so none is ever refused.
pub type FewKeys = u8 where 1 <= it <= 4

// The intervals are far apart, so that going by the wrong one would set off an alarm.
pub table Speed | interval: Duration {
  fast          | 20ms
  medium        | 130ms
  slow          | 1s
  hourly        | 1h
}

pub type FewMisses = Int where 1 <= it <= 4
pub data Setting { send: Speed, receive: Speed, misses: FewMisses }

// For a run that has to come up, or settle, within seconds.
pub type Brisk = Setting where it.send != :hourly and it.receive != :hourly

pub fn Setting.rates(self) -> Rates {
  Rates { send_interval: @send.interval, receive_interval: @receive.interval, misses: @misses }
}

// The longer of the two directions' intervals.
pub fn agreed_interval(ours: Rates, peer: Rates) -> Interval {
  max(
    max(ours.send_interval, peer.receive_interval),
    max(peer.send_interval, ours.receive_interval),
  )
}
