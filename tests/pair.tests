// The usual setting for an example: two ends on a Network that loses nothing and has no jitter, so
// that each time can be given exactly. A key is named by the value of its bytes.
import heartbeats { Interval }
import ./helpers { rates_of }
import ./network { Network, Weather }
import ./sides { Side }

// Both ends start at time 0, with key 1 if they're signed. A's intervals are 100ms.
pub fn new_pair(
  latency: Duration = 1ms,
  b_interval: Interval = 100ms,
  is_signed: Bool = true,
) -> Network {
  weather = Weather { latency, has_jitter: false }
  Network.new(1, weather, rates_of(100ms), rates_of(b_interval), is_signed)
}

// The same pair, once it has come up and run until this time, with no reports left.
pub fn up_until(
  time: Duration,
  latency: Duration = 1ms,
  b_interval: Interval = 100ms,
  is_signed: Bool = true,
) -> Network {
  var network = new_pair(latency, b_interval, is_signed)
  settle(edit network, time)
  network
}

// Runs the link for long enough to come up, and forgets the reports of that.
pub fn settle(edit network: Network, duration: Duration = 1s) {
  network.run(duration)
  expect network.is_settled()
  for edit end in network.ends { end.changes.clear() }
}

pub fn state_key(edit network: Network, time: Duration, end: Side, value: u8) {
  network.run_until(time)
  expect network.set_key(end, value)
}

pub fn remove_key(edit network: Network, time: Duration, end: Side, value: u8) {
  network.run_until(time)
  expect network.remove_key(end, value) is none
}
