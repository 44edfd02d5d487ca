// A simulated network between two ends, which are numbered 0 and 1. It uses only the public calls.
//
// It keeps its own record of who was really sent what, and on every call checks the reports against
// that. It reads a packet's rates from the documented layout, and not with the package's decoder.
// A Witness at each end checks every deadline, every diagnosis and the gap before every packet.
import heartbeats { BadRemoval, Change, Diagnosis, Link, Rates, Status }
import random
import ./helpers { at, fingerprint, key, send, timed_diagnoses }
import ./layout { misses_at, send_interval_at }
import ./schedule { next_event }
import ./sides { names }
import ./witness { Sending, Witness }

pub data Weather {
  // Every packet takes `latency`, and then up to `variation` more.
  latency: Duration = 1ms,
  variation: Duration = 0s,
  loss: F64 = 0.0,

  // Whether to spare a packet if losing it would use up the sender's last allowed miss.
  keeps_within_misses: Bool = false,

  // The chance that a second copy arrives, up to two seconds after the first.
  duplication: F64 = 0.0,

  // Without jitter, every random number is 0, so heartbeats leave after 75% of the interval.
  has_jitter: Bool = true,
}

pub type Flight {
  to: Int,
  arrives: MonotonicTime,
  bytes: List<u8>,
  sending: Sending,

  // The highest `order` that had reached the sender.
  sender_had: Int,
}

pub data Departure { end: Int, at: MonotonicTime, bytes: List<u8> }

pub type End {
  pub link: Link,
  pub rates: Rates,

  // Whether the path from this end is broken.
  pub is_cut: Bool = false,
  pub changes: List<Change> = [],

  // How many packets have failed here, since they had no key in common with this end.
  pub readonly refused: Int = 0,

  // What the reports so far add up to.
  reported: Status,
  witness: Witness,
  run: Int,
  had: Int = -1,

  // How many packets had been sent when this end started, or last went down.
  down_since: Int,
  losses_left: Int = 0,

  // The latest packet from the peer's current run, by order of sending, and when it arrived.
  newest: Flight? = none,
}

pub type Network {
  pub ends: List<End>,
  pub weather: Weather,
  pub readonly now: MonotonicTime,

  // How often an end has reported the silence of a peer that was still running.
  pub readonly live_peers_given_up: Int = 0,

  // Every packet that was sent, even if it was lost.
  pub readonly departures: List<Departure> = [],
  is_signed: Bool,
  rng: random.Rng,
  flights: List<Flight> = [],
  packet_count: Int = 0,
  run_count: Int = 0,
}

// Signed ends are named "a" and "b", and start with key 1.
pub fn Network.new(
  seed: u64,
  weather: Weather,
  first: Rates,
  second: Rates,
  is_signed: Bool = false,
) -> Network {
  var network = Network { ends: [], weather, now: at(0s), is_signed, rng: random.new(seed) }
  for end, rates in [first, second] { network.ends.push(network.start(end, rates, 1)) }
  network
}

fn Network.new_link(edit self, end: Int, rates: Rates, key_value: u8, now: MonotonicTime) -> Link {
  if not @is_signed { return Link.new(@rng.next(), rates, now) }
  Link.new_signed(@rng.next(), rates, now, key(key_value), names[end], names[1 - end])
}

fn Network.first_keys(self, value: u8) -> List<u8> {
  if @is_signed { [value] } else { [] }
}

// The part of a packet that's the same whether it's signed or not.
fn Network.heartbeat_in(self, bytes: [u8]) -> List<u8> {
  copy if @is_signed { layout.heartbeat_in(bytes) } else { bytes }
}

fn Network.start(edit self, end: Int, rates: Rates, key_value: u8) -> End {
  link = @new_link(end, rates, key_value, @now)
  @run_count += 1
  witness = Witness.new(@run_count, rates, @first_keys(key_value), @now, @packet_count)
  End { reported: link.status(), witness, link, rates, run: @run_count, down_since: @packet_count }
}

// What the old run sent stays in flight.
pub fn Network.restart(edit self, end: Int, rates: Rates, key_value: u8 = 1) {
  @ends[end] = @start(end, rates, key_value)
  @ends[1 - end].newest = none
}

// The first packet of a run that neither end has heard, and that was over before they started. If
// it's signed, it's only good for the end `to`.
pub fn Network.new_straggler(edit self, rates: Rates, to: Int = 0) -> Flight {
  var link = @new_link(1 - to, rates, 1, at(0s))
  @run_count += 1
  var witness = Witness.new(-@run_count, rates, @first_keys(1), at(0s), 0)
  Flight {
    to,
    arrives: @now,
    bytes: send(edit link, 0s),
    sending: witness.send(-1),
    sender_had: -1,
  }
}

// A copy of it arrives now, whatever the weather.
pub fn Network.straggle(edit self, end: Int, straggler: Flight) {
  @deliver(Flight { ..straggler, to: end, arrives: @now })
}

pub fn Network.set_rates(edit self, end: Int, rates: Rates) {
  @ends[end].rates = rates
  changes = @ends[end].link.set_rates(rates, @now)
  @ends[end].witness.set_rates(rates, @now, @packet_count, changes)
  @record(end, changes)
}

// Returns false if the key is refused.
pub fn Network.set_key(edit self, end: Int, value: u8) -> Bool {
  changes = @ends[end].link.set_key(key(value), @now) catch _ {
    expect not @ends[end].witness.can_state(value)
    @record(end, [])
    return false
  }

  @ends[end].witness.set_key(value, @now, @packet_count, changes)
  @record(end, changes)
  true
}

// Returns the reason if the removal is refused.
pub fn Network.remove_key(edit self, end: Int, value: u8) -> BadRemoval? {
  objection = @ends[end].witness.objection(value, @now)
  changes = @ends[end].link.remove_key(fingerprint(value), @now) catch problem {
    expect problem == objection
    @record(end, [])
    return problem
  }

  expect objection is none
  @ends[end].witness.remove_key(value, @now, @packet_count, changes)
  @record(end, changes)
  none
}

// The keys that an end holds, oldest first. `record` checks that its status lists just these.
pub fn Network.keys(self, end: Int) -> List<u8> { @ends[end].witness.keys }

pub fn Network.set_enabled(edit self, end: Int, is_enabled: Bool) {
  edit link = @ends[end].link
  changes = if is_enabled { link.enable(@now) } else { link.disable(@now) }
  @ends[end].witness.set_enabled(is_enabled, @now, changes)
  @record(end, changes)
}

pub fn Network.run(edit self, duration: Duration) {
  stop = @now + duration
  while @step(stop) {}
}

// Stops as soon as both ends are up with each other's current runs, or else at the time limit.
pub fn Network.comes_up_within(edit self, limit: Duration) -> Bool {
  stop = @now + limit
  while not @is_up() {
    if not @step(stop) { return false }
  }

  true
}

fn Network.is_up(self) -> Bool {
  [0, 1].all(end => {
    @ends[end].link.state() == :up and @ends[end].witness.peer_run() == @ends[1 - end].run
  })
}

pub fn Network.run_until(edit self, time: Duration) { @run(at(time) - @now) }

// Moves on to the next arrival or tick, and returns false if `stop` comes first.
fn Network.step(edit self, stop: MonotonicTime) -> Bool {
  end = @ends.find_min_by(each => each.link.next_tick()) else never
  first = @flights.find_min_by(flight => flight.arrives)
  arrival = first.map(place => @flights[place].arrives)
  match next_event(edit @now, arrival, @ends[end].link.next_tick(), stop) {
    :arrival => @deliver(@flights.swap_remove(first else never))
    :tick => @tick(end)
    :stop => return false
  }

  true
}

fn Network.tick(edit self, end: Int) {
  tick = @ends[end].link.tick(@now, if @weather.has_jitter { @rng.next() } else { 0 })
  expect tick.packet is not none or not tick.changes.is_empty()
  @ends[end].witness.tick(@now, tick.changes)
  @record(end, tick.changes)
  packet = tick.packet else return

  sending = @ends[end].witness.send(@packet_count)
  @packet_count += 1
  @departures.push(Departure { end, at: @now, bytes: packet })
  if @is_lost(end) { return }
  @ends[end].losses_left = Int(@heartbeat_in(packet)[misses_at]) - 1
  flight = Flight {
    to: 1 - end,
    arrives: @now + @weather.latency + 1us * @rng.between(0, @weather.variation.micros()),
    bytes: packet,
    sending,
    sender_had: @ends[end].had,
  }

  @flights.push(flight)
  if @rng.chance(@weather.duplication) {
    @flights.push(Flight { ..flight, arrives: flight.arrives + 1ms * @rng.below(2000) })
  }
}

fn Network.is_lost(edit self, end: Int) -> Bool {
  if @ends[end].is_cut { return true }
  if @weather.keeps_within_misses and @ends[end].losses_left == 0 { return false }
  if not @rng.chance(@weather.loss) { return false }
  @ends[end].losses_left -= 1
  true
}

fn Network.deliver(edit self, take flight: Flight) {
  changes = @ends[flight.to].link.receive(flight.bytes, @now) catch problem {
    expect problem == :bad_signature and not @ends[flight.to].witness.can_read(flight.sending)
    @ends[flight.to].refused += 1
    @record(flight.to, [])
    return
  }

  @ends[flight.to].witness.receive(flight.sending, @now, @packet_count, changes)
  @record(flight.to, changes)

  is_from_current_run = flight.sending.run == @ends[1 - flight.to].run
  edit end = @ends[flight.to]
  if changes.any(change => change.before.state != :up and change.after.state == :up) {
    expect flight.sender_had >= end.down_since
  }

  order = flight.sending.order
  end.had = max(end.had, order)
  if is_from_current_run and order > (end.newest?.sending.order else -1) { end.newest = flight }
}

fn Network.record(edit self, index: Int, changes: [Change]) {
  if changes.first()?.diagnosis == :silence
      and @ends[index].witness.silent_run == @ends[1 - index].run {
    @live_peers_given_up += 1
  }

  edit end = @ends[index]
  for change in changes {
    expect change.before == end.reported and change.after != change.before
    expect change.at == @now
    if change.before.state != :down and change.after.state == :down {
      end.down_since = @packet_count
    }

    end.reported = change.after
    end.changes.push(change)
  }

  expect end.link.status() == end.reported
  end.witness.check(end.link)
}

pub fn Network.reports(self, end: Int) -> List<(Duration, Diagnosis)> {
  timed_diagnoses(@ends[end].changes)
}

pub fn Network.sent_since(self, end: Int, time: Duration) -> List<Departure> {
  @departures.filter(departure => departure.end == end and departure.at >= at(time))
}

pub fn Network.send_times(self, end: Int, since: Duration) -> List<Duration> {
  @sent_since(end, since).map(departure => departure.at - at(0s))
}

pub fn Network.last_packet(self, end: Int) -> List<u8> {
  @departures.last_where(departure => departure.end == end)?.bytes else never
}

// When an end should give up on its peer, if none of its own rates are waiting to be confirmed.
pub fn Network.expected_deadline(self, end: Int) -> MonotonicTime? {
  newest = try @ends[end].newest
  heartbeat = @heartbeat_in(newest.bytes)
  peer_sends = 1us * Int(heartbeat.load_be64(send_interval_at))
  newest.arrives + max(peer_sends, @ends[end].rates.receive_interval) * Int(heartbeat[misses_at])
}

// Whether both ends are up, at the rates that they last stated.
pub fn Network.is_settled(self) -> Bool {
  [0, 1].all(end => {
    ours = @ends[end].rates
    pace = heartbeats.Pace {
      interval: max(ours.send_interval, @ends[1 - end].rates.receive_interval),
      misses: ours.misses,
    }

    status = @ends[end].link.status()
    status.state == :up
      and status.unconfirmed is none
      and status.outgoing == pace
      and @ends[1 - end].link.status().incoming == pace
  })
}
