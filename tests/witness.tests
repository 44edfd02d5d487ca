// Watches one run of one end, and works out from what really happened when it should send, when it
// should give up, and what it should report. It knows what the owners did and who sent each packet
// when. It never reads a packet, and uses none of the package's arithmetic.
import codec
import heartbeats { BadRemoval, Change, Diagnosis, Link, Pace, Rates, State }
import sha256
import ./helpers { diagnoses, fingerprints, key }

// The truth about a packet. `order` counts all that either end has sent, in any of its runs.
pub data Sending {
  order: Int,
  run: Int,
  at: MonotonicTime,
  state: State,
  rates: Rates,

  // The `order` of the last packet that the sender went by.
  heard: Int,

  // The longer of the sender's stated send interval and the one that that packet asked for.
  pace: Duration,

  // Whether the sender's deadline had passed, and its state hadn't moved since.
  has_timed_out: Bool,

  // The keys that the sender held, oldest first, each by the value of its bytes.
  keys: List<u8>,
}

// The packet that an end goes by, when it arrived, and how many had been sent by then.
data Hearing { packet: Sending, at: MonotonicTime, packet_count: Int }

pub type Witness {
  run: Int,
  now: MonotonicTime,
  state: State = :down,
  has_timed_out: Bool = false,

  // The run that this end was timing when its deadline last passed.
  pub readonly silent_run: Int? = none,

  // The `order` of the first packet that this run sent since it last went down.
  attempt: Int? = none,

  // The last confirmed rates, and all that were stated since.
  open_rates: List<Rates>,

  // How many packets had been sent when the last of those was stated.
  stated_since: Int = 0,

  // The keys that this end holds, and how many packets had been sent when the last became so.
  pub readonly keys: List<u8>,
  key_since: Int = 0,

  // Those that the peer may be counting on, as far as this end could know.
  keys_in_use: List<u8> = [],

  // How many packets had been sent when this run started or last forced a key out, until the peer
  // has caught up. And the key that it was made with, unless it has forced any out.
  unechoed_since: Int?,
  first_key: u8?,
  heard: Hearing? = none,

  // When a removal left this end without the newest key of the packet that it goes by.
  doubted_at: MonotonicTime? = none,
  sent: Sending? = none,

  // The last packet of the run that this end went by before, and whether another run has since
  // shown that it heard something which was sent after that.
  left: Hearing? = none,
  is_left_run_outlived: Bool = false,

  // Whether the state, the stated rates or the keys have changed since the last packet, even
  // if changed back.
  has_changed: Bool = false,

  // When a packet last earned an answer, and whether nothing has been sent since.
  earned_at: MonotonicTime? = none,
  owes_answer: Bool = false,
}

pub fn Witness.new(
  run: Int,
  rates: Rates,
  keys: [u8],
  now: MonotonicTime,
  packet_count: Int,
) -> Witness {
  Witness {
    run,
    now,
    open_rates: [rates],
    keys,
    unechoed_since: packet_count,
    first_key: keys.first(),
  }
}

// The run that this end goes by.
pub fn Witness.peer_run(self) -> Int? { @heard?.packet.run }

fn Witness.is_live(self) -> Bool { @state is :connecting | :up }

fn Witness.stated(self) -> Rates { @open_rates.last() else never }

fn Witness.own_interval(self) -> Duration {
  @open_rates.map(rates => rates.send_interval).min() else never
}

fn Witness.interval(self) -> Duration {
  max(@own_interval(), @heard?.packet.rates.receive_interval else 0s)
}

// The interval that times the next heartbeat.
fn Witness.gap(self) -> Duration {
  sent = @sent else never
  if @is_live() { return @interval() }
  promised = min(@interval(), sent.pace)
  since = @doubted_at else return promised
  min(promised, max(@own_interval(), sent.at - since))
}

fn Witness.pace(self) -> Duration {
  max(@stated().send_interval, @heard?.packet.rates.receive_interval else 0s)
}

fn Witness.deadline(self) -> MonotonicTime? {
  if @state is :down | :disabled { return none }
  heard = try @heard
  ours = @open_rates.map(rates => rates.receive_interval).max() else never
  heard.at + max(ours, heard.packet.pace) * heard.packet.rates.misses
}

fn Witness.has_news(self) -> Bool {
  sent = @sent else return true
  @has_changed or (@is_live() and sent.pace != @pace())
}

// Starts each call. Checks that nothing is overdue and that silence is reported just when it should
// be, and returns the other changes.
fn Witness.pass_time(edit self, now: MonotonicTime, changes: [Change]) -> List<Change> {
  if now > @now {
    expect not @has_news() and not @owes_answer
    expect (now - (@sent?.at else never)) * 10 <= @gap() * 9
  }

  @now = now
  if @deadline() is some(deadline) and now >= deadline {
    expect now == deadline and changes.first()?.diagnosis == :silence
    @move_to(:down)
    @has_timed_out = true
    @silent_run = @heard?.packet.run
    return copy changes[1..]
  }

  copy changes
}

fn Witness.move_to(edit self, state: State) {
  if state == @state { return }
  @state = state
  @has_changed = true
  @has_timed_out = false
  if state == :down { @attempt = none }
}

pub fn Witness.tick(edit self, now: MonotonicTime, changes: [Change]) {
  expect @pass_time(now, changes) == []
}

pub fn Witness.send(edit self, order: Int) -> Sending {
  if not @has_news() and not @owes_answer { expect @now - (@sent?.at else never) >= @gap() * 3 / 4 }

  packet = Sending {
    order,
    run: @run,
    at: @now,
    state: @state,
    rates: @stated(),
    heard: @heard?.packet.order else -1,
    pace: @pace(),
    has_timed_out: @has_timed_out,
    keys: @keys,
  }

  if @keys.last() is some(newest) and newest == @heard?.packet.keys.last() {
    @keys_in_use.push_unique(newest)
  }

  @sent = packet
  @has_changed = false
  @owes_answer = false
  @attempt = @attempt else order
  packet
}

pub fn Witness.set_rates(
  edit self,
  rates: Rates,
  now: MonotonicTime,
  packet_count: Int,
  changes: [Change],
) {
  reported = diagnoses(@pass_time(now, changes))
  expect reported == if rates == @stated() { [] } else { [:rates_proposed] }
  if rates == @stated() { return }
  @open_rates.push(rates)
  @has_changed = true
  @stated_since = packet_count
}

pub fn Witness.can_state(self, value: u8) -> Bool { 1 <= @keys.size <= 3 or @keys.has(value) }

pub fn Witness.set_key(
  edit self,
  value: u8,
  now: MonotonicTime,
  packet_count: Int,
  changes: [Change],
) {
  expect @can_state(value)
  reported = diagnoses(@pass_time(now, changes))
  expect reported == if value == @keys.last() { [] } else { [:key_proposed] }
  if value == @keys.last() { return }
  @keys = @keys.filter(held => held != value) + [value]
  @has_changed = true
  @key_since = packet_count
}

// Why a removal should be refused, if it should.
pub fn Witness.objection(self, value: u8, now: MonotonicTime) -> BadRemoval? {
  if @keys.is_empty() { return :unsigned_link }
  if not @keys.has(value) { return :key_not_held }
  if @keys == [value] { return :only_key }
  is_in_use = @unechoed_since is not none or @keys_in_use.has(value)
  if now < (try @deadline()) and is_in_use { :key_in_use } else { none }
}

pub fn Witness.remove_key(
  edit self,
  value: u8,
  now: MonotonicTime,
  packet_count: Int,
  changes: [Change],
) {
  expect diagnoses(@pass_time(now, changes)) == [:key_removed]
  if value == @keys.last() { @key_since = packet_count }
  @keys.retain(held => held != value)
  @has_changed = true
  if @state is :down | :disabled {
    @unechoed_since = packet_count
    @first_key = none
  }

  @doubted_at = if @is_doubtful(@heard) { now } else { none }
  if @is_doubtful(@left) { @left = none }
}

fn Witness.is_doubtful(self, hearing: Hearing?) -> Bool {
  hearing?.packet.keys.last() is some(newest) and not @keys.has(newest)
}

// Whether a packet should get past the check of its signatures.
pub fn Witness.can_read(self, packet: Sending) -> Bool {
  @keys.is_empty() or @keys.any(held => packet.keys.has(held))
}

pub fn Witness.set_enabled(edit self, is_enabled: Bool, now: MonotonicTime, changes: [Change]) {
  reported = diagnoses(@pass_time(now, changes))
  if is_enabled == (@state != :disabled) {
    expect reported == []
    return
  }

  expect reported == if is_enabled { [:enabled] } else { [:disabled] }
  @move_to(if is_enabled { :down } else { :disabled })
}

pub fn Witness.receive(
  edit self,
  packet: Sending,
  now: MonotonicTime,
  packet_count: Int,
  changes: [Change],
) {
  expect @can_read(packet)
  rest = @pass_time(now, changes)
  if @is_news(packet, @state) {
    @accept(packet, packet_count, rest)
  } else {
    expect rest == []
    if @is_news(packet, :disabled) or @is_shut_out(packet) { @earn_answer() }
  }
}

// Whether a packet that isn't news was overtaken by one that's in doubt.
fn Witness.is_shut_out(self, packet: Sending) -> Bool {
  @doubted_at is not none and packet.run == @peer_run() and packet.order != @heard?.packet.order
}

fn Witness.accept(edit self, packet: Sending, packet_count: Int, changes: [Change]) {
  @check_diagnosis(packet, changes)
  earlier_state = @state
  for change in changes { @move_to(change.after.state) }

  @track_runs(packet, packet_count)
  if @confirms_rates(packet) { @open_rates = [@stated()] }
  @track_keys(packet, earlier_state)

  has_new_pace = @sent is some(sent) and sent.pace != @pace()
  if has_new_pace and @state == earlier_state and not @is_live() { @earn_answer() }
}

fn Witness.confirms_rates(self, packet: Sending) -> Bool {
  @open_rates.size > 1 and packet.heard >= @stated_since
}

fn Witness.confirms_key(self, packet: Sending) -> Bool {
  @keys.size > 1 and packet.keys.last() == @keys.last() and packet.heard >= @key_since
}

// An accepted packet makes at most one change, and its diagnosis has to be what really happened.
fn Witness.check_diagnosis(self, packet: Sending, changes: [Change]) {
  fault = @fault(packet)
  if fault is not none { expect changes.first()?.diagnosis == fault }
  expect changes.size <= 1
  for change in changes {
    expect match change.diagnosis {
      :peer_heard => packet.state == :down
      :both_ways_confirmed => @is_heard_by(packet)
      :key_confirmed => @confirms_key(packet) and change.after.state == @state
      :rates_confirmed => @confirms_rates(packet) and not @confirms_key(packet)
      :peer_stated_rates => not (@confirms_rates(packet) or @confirms_key(packet))
        and (packet.rates != @heard?.packet.rates or packet.pace != @heard?.packet.pace)
      else => change.diagnosis == fault
    }
  }
}

// Turns to this packet, and notes what it shows of the run that this end went by before.
fn Witness.track_runs(edit self, packet: Sending, packet_count: Int) {
  if packet.run != @heard?.packet.run {
    @left = @heard
    @is_left_run_outlived = false
  }

  if @left is some(left) and packet.heard >= left.packet_count {
    expect packet.run > left.packet.run
    @is_left_run_outlived = true
  }

  @heard = Hearing { packet, at: @now, packet_count }
  @doubted_at = none
}

// Works out which keys are held, and which are in use, after an accepted packet.
fn Witness.track_keys(edit self, packet: Sending, earlier_state: State) {
  confirms_key = @confirms_key(packet)
  if confirms_key { @keys = copy @keys.last_items(1) }
  if confirms_key and @is_doubtful(@left) { @left = none }
  if confirms_key or earlier_state != :up or packet.state != :up or @unechoed_since is not none {
    @keys_in_use = @keys
  }

  if packet.keys.size == 1 or (packet.keys is [_, newest] and not @keys.has(newest)) {
    @keys_in_use = @keys.filter(value => packet.keys.has(value))
  }

  is_echoed = @unechoed_since is some(count) and packet.heard >= count
  if is_echoed or (@first_key is some(first) and @keys_in_use == [first]) { @unechoed_since = none }
}

fn Witness.earn_answer(edit self) {
  if @earned_at is some(last) and @now - last < @own_interval() { return }
  @earned_at = @now
  @owes_answer = true
}

fn Witness.is_heard_by(self, packet: Sending) -> Bool {
  @attempt is some(first) and packet.heard >= first
}

// What had really gone wrong when the peer sent this packet, if it should bring the link down.
fn Witness.fault(self, packet: Sending) -> Diagnosis? {
  if @state is :down | :disabled { return none }
  if packet.run != @heard?.packet.run { return :peer_restarted }
  if packet.state == :disabled { return :peer_disabled }
  if @state == :connecting { return none }
  if packet.has_timed_out { return :peer_cannot_hear_us }
  if packet.state == :down { return :peer_went_down }

  // It has gone back to a straggler of ours, and isn't listening to what we send now.
  if not @is_heard_by(packet) { return :peer_cannot_hear_us }
  none
}

fn Witness.is_news(self, packet: Sending, state: State) -> Bool {
  heard = @heard else return true
  if packet.run == heard.packet.run { return packet.order > heard.packet.order }
  if @left is some(left) and packet.run == left.packet.run {
    if (@is_left_run_outlived and state != :down) or packet.order <= left.packet.order {
      return false
    }
  }

  if state is :down | :disabled { return true }
  packet.run > heard.packet.run and packet.heard >= heard.packet_count
}

// Compares what the link says, between calls, with what it should.
pub fn Witness.check(self, link: Link) {
  expect link.deadline() == @deadline()
  expect link.state() == @state
  misses = @open_rates.map(rates => rates.misses).min() else never
  expect link.status().outgoing == Pace { interval: @interval(), misses }
  expect link.status().unconfirmed == if @open_rates.size > 1 { @stated() } else { none }
  expect fingerprints(link) == @keys.map(value => codec.hex(sha256.sha256(key(value))[..4]))
}
