// The arithmetic of heartbeats: what an end can manage, what two ends agree on, and jitter.

// Times count microseconds, and a heartbeat has to be able to leave before its interval is over.
pub const shortest_interval = 2us

// About 142 years. Any longer, and 255 of them might not fit in a Duration.
pub const longest_interval = 4_503_599_627_370_496us

pub type Interval = Duration where shortest_interval <= it <= longest_interval

// A packet has one byte for this.
pub type Misses = Int where 1 <= it <= 255

// What one end states about itself.
pub data Rates {
  // The shortest interval at which it can send heartbeats.
  send_interval: Interval,

  // The shortest interval at which it can receive them.
  receive_interval: Interval,

  // How many intervals the peer should wait for one of its heartbeats before giving up.
  misses: Misses = 3,
}

// What's agreed for one direction of a link.
pub data Pace { interval: Interval, misses: Misses }

// The slower end sets the pace.
pub fn agree(sender: Rates, receiver: Rates) -> Pace {
  claim result.interval >= sender.send_interval and result.interval >= receiver.receive_interval
  claim result.interval == sender.send_interval or result.interval == receiver.receive_interval
  claim result.misses == sender.misses

  Pace { interval: max(sender.send_interval, receiver.receive_interval), misses: sender.misses }
}

// How long a silence in this direction has to last to bring the link down.
pub fn Pace.detection_time(self) -> Duration {
  claim result.micros() == @interval.micros() * @misses

  @interval * @misses
}

// The time from one heartbeat to the next, which is 75% to 90% of the interval. Jitter keeps many
// links from falling into step, and the last tenth is left for delays that vary.
pub fn jittered(interval: Interval, random: u64) -> Duration {
  claim 0s < result < interval
  claim interval.micros() * 3 / 4 <= result.micros() <= interval.micros() * 9 / 10

  thousandths = 750 + Int(random % 151)
  1us * (interval.micros() * thousandths / 1000)
}
