// The order in which things happen on a simulated path, for both a Network and a Mesh.

pub type Event = arrival | tick | stop

// Moves the clock on to whichever comes first, and says which that is. In a tie, a packet arrives
// before an end ticks, and both happen before we stop. An end is ticked only when it asks, so one
// that asks too late shows up as a late report.
pub fn next_event(
  edit now: MonotonicTime,
  arrival: MonotonicTime?,
  tick: MonotonicTime,
  stop: MonotonicTime,
) -> Event {
  due = max(tick, now)
  if arrival is some(time) and time <= min(due, stop) {
    now = time
    return :arrival
  }

  now = min(due, stop)
  if due <= stop { :tick } else { :stop }
}
