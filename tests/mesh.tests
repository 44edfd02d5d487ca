// A path between two sides, each of which may have several runs alive at once. Unlike a Network, it
// checks no reports, so it can also carry what a Witness couldn't account for.
import heartbeats { Change, Diagnosis, Link, Rates }
import random
import ./helpers { at, key, rates_of, timed_diagnoses }
import ./schedule { next_event }
import ./sides { a, b, names }

// Which of the other side's runs get each packet. A run is named by its place in `Mesh.runs`.
pub type Route = to(Int) | to_any | to_all | nowhere

pub data Run {
  side: Int,
  link: Link,
  route: Route = :to_all,
  is_running: Bool = true,
  changes: List<Change> = [],
  last_packet: List<u8> = [],
}

data Flight { to: Int, arrives: MonotonicTime, bytes: List<u8> }

// Every packet takes `latency`, and every random number that a run is given is 0.
pub type Mesh {
  pub runs: List<Run> = [],
  pub readonly now: MonotonicTime,
  is_signed: Bool,
  latency: Duration,
  rng: random.Rng,
  flights: Deque<Flight> = Deque(),
}

pub fn Mesh.new(seed: u64, is_signed: Bool, latency: Duration = 1ms) -> Mesh {
  Mesh { now: at(0s), is_signed, latency, rng: random.new(seed) }
}

// Starts a run, with key 1 if it's signed, and returns its place.
pub fn Mesh.start(edit self, side: Int, rates: Rates) -> Int {
  id = u64(@runs.size + 1)
  link = if @is_signed {
    Link.new_signed(id, rates, @now, key(1), names[side], names[1 - side])
  } else {
    Link.new(id, rates, @now)
  }

  @runs.push(Run { side, link })
  @runs.size - 1
}

// One signed run at each side, in places `a` and `b`, with intervals of 100ms.
pub fn new_mesh() -> Mesh {
  var mesh = Mesh.new(1, is_signed: true)
  for side in [a, b] { _ = mesh.start(side, rates_of(100ms)) }
  mesh
}

pub fn Mesh.join(edit self, first: Int, second: Int) {
  @runs[first].route = :to(second)
  @runs[second].route = :to(first)
}

pub fn Mesh.run_until(edit self, time: Duration) { @run(at(time) - @now) }

pub fn Mesh.run(edit self, duration: Duration) {
  stop = @now + duration
  loop {
    next = @runs.find_min_by(run => (not run.is_running, run.link.next_tick())) else never
    match next_event(edit @now, @flights.first()?.arrives, @runs[next].link.next_tick(), stop) {
      :arrival => {
        flight = @flights.pop_front() else never
        @deliver(flight.to, flight.bytes)
      }
      :tick => @tick(next)
      :stop => return
    }
  }
}

// The two sides may have no key in common.
pub fn Mesh.deliver(edit self, place: Int, bytes: [u8]) {
  edit run = @runs[place]
  if run.is_running {
    run.changes.append(run.link.receive(bytes, @now) catch :bad_signature { [] })
  }
}

fn Mesh.tick(edit self, place: Int) {
  tick = @runs[place].link.tick(@now, 0)
  @runs[place].changes.extend(tick.changes)
  bytes = tick.packet else return
  @runs[place].last_packet = bytes
  for to in @receivers(place) {
    @flights.push_back(Flight { to, arrives: @now + @latency, bytes })
  }
}

fn Mesh.receivers(edit self, sender: Int) -> List<Int> {
  var others = List<Int>()
  for place, run in @runs {
    if run.is_running and run.side != @runs[sender].side { others.push(place) }
  }

  match @runs[sender].route {
    :to(place) => [place]
    :to_any => if @rng.choice(others) is some(place) { [place] } else { [] }
    :to_all => others
    :nowhere => []
  }
}

pub fn Mesh.reports(self, place: Int) -> List<(Duration, Diagnosis)> {
  timed_diagnoses(@runs[place].changes)
}

// Expects these runs to be up now, and to report nothing for a while.
pub fn Mesh.expect_stays_up(edit self, places: [Int], duration: Duration) {
  for place in places {
    expect @runs[place].link.state() == :up
    @runs[place].changes.clear()
  }

  @run(duration)
  for place in places {
    expect @runs[place].changes.map(change => change.diagnosis) == []
  }
}
