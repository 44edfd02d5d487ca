// Watches one run of one end, and works out from what really happened when it should send and when
// it should give up. It knows the rates that the owner stated and who sent each packet when. It
// never reads a packet, and uses none of the package's arithmetic.
import heartbeats { Change, Link, Rates, State }

// The truth about a packet. `order` counts all that either end has sent, in any of its runs.
pub data Sending {
  order: Int,
  run: Int,
  at: MonotonicTime,
  state: State,
  rates: Rates,

  // The `order` of the last packet that the sender went by.
  heard: Int,
}

// The packet that an end goes by, when it arrived, and how many had been sent by then.
data Hearing { packet: Sending, at: MonotonicTime, packet_count: Int }

pub type Witness {
  run: Int,
  now: MonotonicTime,
  state: State = :down,

  // The last confirmed rates, and all that were stated since.
  open_rates: List<Rates>,

  // How many packets had been sent when the last of those was stated.
  stated_since: Int = 0,
  heard: Hearing? = none,
  sent: Sending? = none,
}

pub fn Witness.new(run: Int, rates: Rates, now: MonotonicTime) -> Witness {
  Witness { run, now, open_rates: [rates] }
}

fn Witness.stated(self) -> Rates { @open_rates.last() else never }

fn Witness.interval(self) -> Duration {
  ours = @open_rates.map(rates => rates.send_interval).min() else never
  heard = @heard else return ours
  max(ours, heard.packet.rates.receive_interval)
}

fn Witness.deadline(self) -> MonotonicTime? {
  if @state is :down | :disabled { return none }
  heard = try @heard
  ours = @open_rates.map(rates => rates.receive_interval).max() else never
  heard.at + max(ours, heard.packet.rates.send_interval) * heard.packet.rates.misses
}

fn Witness.has_news(self) -> Bool {
  sent = @sent else return true
  sent.state != @state or sent.rates != @stated()
}

// Starts each call. Checks that nothing is overdue and that silence is reported just when it should
// be, and returns the other changes.
fn Witness.pass_time(edit self, now: MonotonicTime, changes: [Change]) -> List<Change> {
  if now > @now {
    expect not @has_news()
    expect (now - (@sent?.at else never)) * 10 <= @interval() * 9
  }

  @now = now
  if @deadline() is some(deadline) and now >= deadline {
    expect now == deadline and changes.first()?.diagnosis == :silence
    @state = :down
    return copy changes[1..]
  }

  copy changes
}

fn Witness.follow(edit self, changes: [Change]) {
  for change in changes {
    expect change.diagnosis != :silence
    @state = change.after.state
  }
}

pub fn Witness.tick(edit self, now: MonotonicTime, changes: [Change]) {
  expect @pass_time(now, changes) == []
}

pub fn Witness.send(edit self, order: Int) -> Sending {
  if not @has_news() {
    expect (@now - (@sent?.at else never)) * 4 >= @interval() * 3
  }

  heard = @heard?.packet.order else -1
  packet = Sending { order, run: @run, at: @now, state: @state, rates: @stated(), heard }
  @sent = packet
  packet
}

pub fn Witness.set_rates(
  edit self,
  rates: Rates,
  now: MonotonicTime,
  packet_count: Int,
  changes: [Change],
) {
  @follow(@pass_time(now, changes))
  if rates == @stated() { return }
  @open_rates.push(rates)
  @stated_since = packet_count
}

pub fn Witness.set_enabled(edit self, now: MonotonicTime, changes: [Change]) {
  @follow(@pass_time(now, changes))
}

pub fn Witness.receive(
  edit self,
  packet: Sending,
  now: MonotonicTime,
  packet_count: Int,
  changes: [Change],
) {
  rest = @pass_time(now, changes)
  if not @is_news(packet) {
    expect rest == []
    return
  }

  @heard = Hearing { packet, at: now, packet_count }
  if packet.heard >= @stated_since { @open_rates = [@stated()] }
  @follow(rest)
}

fn Witness.is_news(self, packet: Sending) -> Bool {
  heard = @heard else return true
  if packet.run == heard.packet.run { return packet.order > heard.packet.order }
  if @state is :down | :disabled { return true }
  packet.run > heard.packet.run and packet.heard >= heard.packet_count
}

// Compares what the link says, between calls, with what it should.
pub fn Witness.check(self, link: Link) {
  expect link.deadline() == @deadline()
  expect link.status().outgoing.interval == @interval()
  expect link.status().unconfirmed == if @open_rates.size > 1 { @stated() } else { none }
}
