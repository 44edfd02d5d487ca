// Lets two peers agree on heartbeat rates, and confirm that traffic flows both ways.
//
// A Link is one end. It has no socket, clock or source of randomness of its own: pass each packet
// that arrives to `receive`, call `tick` when `next_tick` says to, and send what that returns.

pub module

must only panic explicitly

// The terms that Link's claims use. Each that takes two Links compares one before and after a call.
part rules/time, rules/pace, rules/packets, rules/keys

import ./handshake { Evidence, Move, Phase, next_move }
import ./keyring { Key, is_key_proposal, is_key_removal }
import ./negotiation { Negotiation, is_proposal }
import ./peer { Listener, Peer }
import ./reliance { Reliance }
import ./report
import ./signing { Arrival, Signer }
import ./timing { agree, jittered }
import ./wire { Packet, Stamp }

pub type Interval = timing.Interval
pub type Misses = timing.Misses
pub type Rates = timing.Rates
pub type Pace = timing.Pace
pub type State = wire.State
pub type BadPacket = wire.BadPacket
pub type BadSigning = keyring.BadSigning
pub type BadRemoval = keyring.BadRemoval
pub type Fingerprint = keyring.Fingerprint
pub type Status = report.Status
pub type Diagnosis = report.Diagnosis
pub type Change = report.Change

// The size of an unsigned packet, and the most that a signed one can have.
pub const packet_size = wire.packet_size
pub const max_packet_size = signing.max_packet_size

// What `tick` asks of its caller: act on the changes, and send the packet if there is one.
pub data Tick { changes: List<Change>, packet: List<u8>? }

// The last packet that was sent. Its random number is kept in place of a due time, so that the next
// one moves if the interval changes.
internal data Sent { packet: Packet, at: MonotonicTime, random: u64 }

// When a packet last earned an answer, and the number of our packet that answers it.
internal data Answer { earned_at: MonotonicTime, serial: Size }

// The fields are only visible so that the proved*.stet files can compare two ends.
pub type Link {
  internal readonly id: u64,
  internal readonly phase: Phase = Phase {},
  internal readonly rates: Negotiation,
  internal readonly signer: Signer? = none,
  internal readonly reliance: Reliance = Reliance.new(),

  // The latest time that any call has passed in.
  internal readonly clock: MonotonicTime,
  internal readonly next_serial: Size = 0,
  internal readonly peer: Peer = Peer.new(),
  internal readonly sent: Sent? = none,
  internal readonly answer: Answer? = none,

  // The first packet since a key was last removed.
  internal readonly removal_serial: Size? = none,
}
  claim if @phase.state == :connecting { @peer.heard is not none }
  claim if @phase.timed_out { @phase.state == :down }
  claim @phase.attempt_serial <= @next_serial
  claim if @rates.unconfirmed_serial is some(serial) { serial <= @next_serial }
  claim if @peer.heard is some(heard) { heard.next_serial <= @next_serial }
  claim @peer.heard?.packet.stamp.sender != @id
  claim if @sent is some(sent) { sent.packet.stamp.serial == @next_serial - 1 }
  claim if @answer is some(answer) { answer.serial <= @next_serial }
  claim if @signer?.keyring.unconfirmed_serial is some(serial) { serial <= @next_serial }
  claim if @removal_serial is some(serial) { serial <= @next_serial }
  claim if @peer.doubted_at is not none { @signer is not none }
  claim if @signer is some(signer) {
    @reliance.is_current(signer, @next_serial, @peer.heard?.front)
  }

  // Unless new rates are still to be sent, the last packet promised no more than we go by.
  claim if @sent is some(sent) and @rates.unconfirmed_serial != @next_serial {
    sent.packet.rates.send_interval >= @rates.stated.send_interval
  }

  // Within one attempt, the state only moves forward.
  claim if @sent is some(sent) and @phase.attempt_serial < @next_serial {
    Int(sent.packet.state) <= Int(@phase.state)
  }

  // The link is only up while the peer's last packet shows that it hears us.
  claim if @phase.state == :up {
    @peer.heard is some(heard)
      and heard.packet.state is :connecting | :up
      and heard.packet.echo is some(echo)
      and echo.sender == @id
      and @phase.attempt_serial <= echo.serial < @next_serial
  }

  claim every pub method { slows_only_by_consent(old self, self) }
  claim every pub method except [receive] { @peer.heard == old @peer.heard }
  claim every pub method except [receive, remove_key] { @peer == old @peer }
  claim every pub method except [receive] { @answer == old @answer }
  claim every pub method except [tick] { @sent == old @sent }
  claim every pub method except [receive, set_rates] { @rates == old @rates }
  claim every pub method except [receive, set_key, remove_key] { @signer == old @signer }

  claim every pub method except [receive, tick, remove_key] { @reliance == old @reliance }

  // A key that's gone only comes back if it's stated.
  claim every pub method except [set_key] {
    every key in @keys() { (old self).keys().has(key) }
  }

  // An end is signed or unsigned for life, under the same names.
  claim every pub method {
    @signer?.name == old @signer?.name and @signer?.peer_name == old @signer?.peer_name
  }

// Makes an end that's down. `id` should be a fresh random number, so that packets meant for another
// link, or for an earlier run of this one, aren't taken for answers.
pub fn Link.new(id: u64, rates: Rates, now: MonotonicTime) -> Link {
  claim result.state() == :down and not result.phase.timed_out
  claim result.rates.stated == rates and result.rates.unconfirmed_serial is none
  claim result.signer is none

  Link { id, rates: Negotiation.new(rates), clock: now }
}

// Makes an end that signs its packets, and only takes those that its peer signed for it. The key
// has exactly 32 bytes. The names have 1 to 255 each and differ, and the peer gives them the other
// way round. Links that share a key each need their own pair of names.
pub fn Link.new_signed(
  id: u64,
  rates: Rates,
  now: MonotonicTime,
  key: [u8],
  name: [u8],
  peer_name: [u8],
) -> Link fails BadSigning {
  claim succeeds
    == (key.size == 32
      and 1 <= name.size <= 255
      and 1 <= peer_name.size <= 255
      and name != peer_name)
  claim if succeeds {
    result.signer is some(signer)
      and signer.name == name
      and signer.peer_name == peer_name
      and signer.keyring.keys is [only]
      and only.has_bytes(key)
  }

  signer = Signer.new(key, name, peer_name)
  Link { ..Link.new(id, rates, now), reliance: Reliance.new(signer.keyring.newest()), signer }
}

pub fn Link.state(self) -> State { @phase.state }

pub fn Link.status(self) -> Status {
  claim if @deadline() is some(deadline) {
    result.incoming is some(pace)
      and @peer.heard is some(heard)
      and deadline == heard.at + pace.detection_time()
  }

  claim result.outgoing.interval
    == if @peer.heard is some(heard) {
      max(@rates.in_force.send_interval, heard.packet.rates.receive_interval)
    } else {
      @rates.in_force.send_interval
    }

  claim result.outgoing.misses == @rates.in_force.misses
  claim if result.unconfirmed is some(rates) { rates == @rates.stated }
  claim result.keys == @keys().map(key => key.fingerprint)

  Status {
    state: @state(),
    outgoing: @outgoing(),
    incoming: @incoming(),
    unconfirmed: if @rates.unconfirmed_serial is none { none } else { @rates.stated },
    keys: if @signer is some(signer) { signer.keyring.fingerprints() } else { [] },
  }
}

// When the link goes down if nothing more is heard, or none if it's down or disabled.
pub fn Link.deadline(self) -> MonotonicTime? {
  claim (result is not none) == (@state() is :connecting | :up)

  // A time can't go past the distant future, which is some 18,000 years away.
  claim if result is some(deadline) and deadline < MonotonicTime.distant_future() {
    @peer.heard is some(heard)
      and (deadline - heard.at).micros()
        == max(heard.packet.rates.send_interval, @rates.in_force.receive_interval).micros()
          * heard.packet.rates.misses
  }

  if not @phase.is_live() { return none }
  (try @peer.heard).at + (try @incoming()).detection_time()
}

// When to call `tick` next. Any call that edits the link can move it, and it may be in the past.
pub fn Link.next_tick(self) -> MonotonicTime {
  claim if @deadline() is some(deadline) { result <= deadline }
  claim if @sent is some(sent) and not @has_news() and not @owes_answer() {
    (result - sent.at).micros() <= @outgoing().interval.micros() * 9 / 10
  } else {
    result <= @clock
  }

  // Whoever times us by our last packet gets the next in time, even if we've never heard of them.
  claim if @sent is some(sent) and result > @clock {
    (result - sent.at).micros() <= sent.packet.rates.send_interval.micros() * 9 / 10
  }

  deadline = @deadline() else return @next_send()
  min(deadline, @next_send())
}

// Lets time pass, and returns a packet if one is due. It's harmless to call this early. `random` is
// for jitter, and should have at least 16 random bits at its low end.
pub fn Link.tick(edit self, now: MonotonicTime, random: u64) -> Tick {
  claim is_reported(old self, self, now, result.changes)
  claim result.changes.all(change => change.diagnosis == :silence)
  claim keeps_pace(old self, self, result.packet is not none)
  claim if result.packet is some(bytes) {
    @sent is some(sent)
      and wire.decode(@heartbeat_in(bytes)) == sent.packet
      and tells_truth(self, sent.packet)
  }

  claim if result.packet is some(bytes) and @signer is some(signer) { signer.has_signed(bytes) }

  claim relies_on_offer(old self, self, result.packet is not none)

  // A caller that goes by `next_tick` misses nothing, and is never woken for nothing.
  claim (@clock >= (old self).next_tick()) == (result.packet is not none or result.changes.size > 0)

  changes = @advance(now)
  if @clock < @next_send() { return Tick { changes, packet: none } }

  packet = @next_packet()
  if @signer is some(signer) { @reliance.send(signer, @next_serial, @peer.heard?.front) }
  @next_serial += 1
  @sent = Sent { packet, at: @clock, random }
  Tick { changes, packet: @encode(packet) }
}

// Takes in a packet that arrived at `now`. On a signed link, any that the peer didn't sign for us
// fails. Duplicates, and our own packets that came back, are ignored. So are overtaken ones, unless
// a removal has put what overtook them in doubt. Those, and a packet from an unknown id, can make a
// tick due at once, even if they change nothing. peer.stet decides whom we listen to.
pub fn Link.receive(edit self, bytes: [u8], now: MonotonicTime) -> List<Change> fails BadPacket {
  spec heartbeat = (old self).heartbeat_in(bytes)

  claim succeeds == ((old self).is_genuine(bytes) and wire.is_well_formed(heartbeat))
  claim if fails { identical(self, old self) }
  claim if succeeds { is_reported(old self, self, now, result) }
  claim if succeeds {
    takes_only_news(old self, self, wire.decode(heartbeat), result)
  }

  claim if succeeds { keeps_front(old self, self, bytes) }
  claim if succeeds { limits_answers(old self, self, wire.decode(heartbeat)) }

  claim if succeeds { names_cause(old self, self, wire.decode(heartbeat), result) }
  claim if succeeds { confirms_by_echo(old self, self) }
  claim if succeeds { confirms_key_by_echo(old self, self, bytes) }
  claim if succeeds { relies_on_shared_keys(old self, self, bytes) }
  claim @peer.doubted_at == if @peer.heard == old @peer.heard { old @peer.doubted_at } else { none }
  claim if succeeds and @peer.heard == old @peer.heard and (old self).is_timing(@clock) {
    @status() == (old self).status() and @deadline() == (old self).deadline() and result.is_empty()
  }

  claim @id == old @id and @next_serial == old @next_serial

  arrival = @decode(bytes)
  var changes = @advance(now)
  match @peer.judge(arrival.packet, @listener()) {
    :accept => @accept(edit changes, arrival, bytes)
    :answer => @earn_answer()
    :ignore => {}
  }

  changes
}

// States new rates, whether the link is up or not. Sending faster and waiting longer start now.
// Sending slower and waiting less start when the peer has confirmed these rates.
pub fn Link.set_rates(edit self, rates: Rates, now: MonotonicTime) -> List<Change> {
  claim is_reported(old self, self, now, result)
  claim result.all(change => change.diagnosis is :silence | :rates_proposed)
  claim is_proposal(old @rates, @rates, rates, old @next_serial)
  claim @status().outgoing.interval <= (old self).status().outgoing.interval
  claim if @deadline() is some(after) { (old self).deadline() is some(before) and after >= before }

  var changes = @advance(now)
  before = @status()
  @rates.propose(rates, @next_serial)
  @report(edit changes, before, :rates_proposed)
  changes
}

// States a key for a signed link, whether it's up or not. It becomes the newest, so stating an
// older one again withdraws a change. The others are kept until the peer confirms it.
pub fn Link.set_key(edit self, key: [u8], now: MonotonicTime) -> List<Change> fails BadSigning {
  claim succeeds == (old self).may_state(key)
  claim if fails { identical(self, old self) }
  claim if succeeds { is_reported(old self, self, now, result) }
  claim if succeeds { proposes_key(old self, self, key, result) }

  held = (@signer else fail :unsigned_link).keyring
  stated = Key.new(key)
  if not held.has_room_for(stated) { fail :too_many_keys }

  var changes = @advance(now)
  before = @status()
  if edit @signer is some(signer) and not signer.keyring.is_newest(stated) {
    signer.keyring.propose(stated, @next_serial)

    // Two keys can share a fingerprint, so this is a change even if the status looks the same.
    changes.push(Change { at: @clock, before, after: @status(), diagnosis: :key_proposed })
  }

  changes
}

// Removes the key that has this fingerprint, or the newer if two do, and tells the peer at once.
// While the link is connecting or up, a key that the peer may be counting on is refused.
// reliance.stet says which those are.
pub fn Link.remove_key(edit self, fingerprint: Fingerprint, now: MonotonicTime) -> List<Change>
    fails BadRemoval {
  claim succeeds == ((old self).objection(fingerprint, now) is none)
  claim if (old self).objection(fingerprint, now) is some(reason) { fails reason }
  claim if fails { identical(self, old self) }
  claim if succeeds { is_reported(old self, self, now, result) }
  claim if succeeds { removes_key(old self, self, fingerprint, result) }
  claim if succeeds { relies_on_all_if_forced(old self, self) }
  claim if succeeds { doubts_unvouched(old self, self) }

  held = (@signer else fail :unsigned_link).keyring
  place = held.find(fingerprint) else fail :key_not_held
  if held.keys.size == 1 { fail :only_key }

  // A refusal changes nothing, not even the clock. So we ask what `advance` would find, and only
  // call it once the removal is sure to succeed.
  is_live = @is_live_at(now)
  if is_live and @reliance.is_in_use(held.keys[place]) { fail :key_in_use }

  var changes = @advance(now)
  before = @status()
  if edit @signer is some(signer) {
    signer.keyring.remove(place, @next_serial)
    @peer.doubt_unvouched(signer, @clock)
  }

  @removal_serial = @next_serial
  if not is_live { @reliance.force_out(@next_serial) }
  @report(edit changes, before, :key_removed)
  changes
}

// Takes the link down on purpose. Heartbeats go on, and tell the peer that this isn't a fault.
pub fn Link.disable(edit self, now: MonotonicTime) -> List<Change> {
  claim is_reported(old self, self, now, result)
  claim result.all(change => change.diagnosis is :silence | :disabled)
  claim @state() == :disabled

  var changes = @advance(now)
  @make_move(edit changes, Move { to: :disabled, diagnosis: :disabled })
  changes
}

// Lets a disabled link come up again, by a new exchange.
pub fn Link.enable(edit self, now: MonotonicTime) -> List<Change> {
  claim is_reported(old self, self, now, result)
  claim result.all(change => change.diagnosis is :silence | :enabled)
  claim @state() != :disabled

  var changes = @advance(now)
  if @state() == :disabled {
    @make_move(edit changes, Move { to: :down, diagnosis: :enabled })
  }

  changes
}

fn Link.encode(self, packet: Packet) -> List<u8> {
  if @signer is some(signer) { signer.encode(packet) } else { copy wire.encode(packet)[..] }
}

fn Link.decode(self, bytes: [u8]) -> Arrival fails BadPacket {
  if @signer is some(signer) {
    signer.decode(bytes)
  } else {
    Arrival { packet: wire.decode(bytes) }
  }
}

fn Link.listener(self) -> Listener {
  Listener { id: @id, state: @state(), next_serial: @next_serial }
}

// Whether the link would still be connecting or up after `advance(now)`.
fn Link.is_live_at(self, now: MonotonicTime) -> Bool {
  @deadline() is some(deadline) and max(@clock, now) < deadline
}

fn Link.unconfirmed_key_serial(self) -> Size? { @signer?.keyring.unconfirmed_serial }

fn Link.outgoing(self) -> Pace {
  ours = @rates.in_force
  heard = @peer.heard else return Pace { interval: ours.send_interval, misses: ours.misses }
  agree(ours, heard.packet.rates)
}

fn Link.incoming(self) -> Pace? {
  @peer.heard.map(heard => agree(heard.packet.rates, @rates.in_force))
}

// News and answers go out at once, without waiting for the next heartbeat.
fn Link.next_send(self) -> MonotonicTime {
  sent = @sent else return @clock
  if sent.packet.state != @state() or (@phase.is_live() and @has_new_pace()) { return @clock }
  if @answer?.serial == @next_serial or @removal_serial == @next_serial { return @clock }

  // Even if it says the same as the last one, we need a new packet for the peer to echo.
  if @phase.attempt_serial == @next_serial
      or @rates.unconfirmed_serial == @next_serial
      or @unconfirmed_key_serial() == @next_serial {
    return @clock
  }

  sent.at + jittered(@interval_after(sent), sent.random)
}

// The interval that times the next heartbeat.
fn Link.interval_after(self, sent: Sent) -> Interval {
  if @phase.is_live() { return @outgoing().interval }

  // If we have yet to announce a slower pace, someone may be timing us by the last one.
  interval = min(@outgoing().interval, sent.packet.rates.send_interval)

  // A forger may have slowed both ends down, and our news of the removal may be lost. So we repeat
  // it, at gaps that grow so as not to flood a peer which really is that slow.
  since = @peer.doubted_at else return interval
  min(interval, max(@rates.in_force.send_interval, sent.at - since))
}

fn Link.next_packet(self) -> Packet {
  Packet {
    stamp: Stamp { sender: @id, serial: u64(@next_serial) },
    echo: @peer.heard?.packet.stamp,
    state: @state(),
    timed_out: @phase.timed_out,
    rates: @promise(),
  }
}

// The rates that our packets carry. If the peer has slowed us down, they say so, since a new run of
// the peer knows nothing of what the old one asked for, and will time us by these.
fn Link.promise(self) -> Rates {
  Rates { ..@rates.stated, send_interval: max(@rates.stated.send_interval, @outgoing().interval) }
}

fn Link.has_new_pace(self) -> Bool {
  @sent is some(sent) and sent.packet.rates.send_interval != @promise().send_interval
}

// Every call that edits the link starts here, so a late call can't hide a deadline that has passed.
//
// A packet may have been stamped just before the caller's last tick, so a time that's out of order
// isn't a mistake. It counts as the latest one so far.
fn Link.advance(edit self, now: MonotonicTime) -> List<Change> {
  @clock = max(@clock, now)
  deadline = @deadline() else return []
  if @clock < deadline { return [] }

  before = @status()
  @phase = @phase.after(Move { to: :down, diagnosis: :silence }, @next_serial)
  [Change { at: deadline, before, after: @status(), diagnosis: :silence }]
}

// Makes a packet due, unless that's too soon after the last answer. A new run, or a peer that a
// forgery has shut out, needs a packet of ours to echo. Our next heartbeat may be far off, since a
// dead run or the forger set its pace. So the limit on answers goes by our own interval alone.
fn Link.earn_answer(edit self) {
  if @answer is some(last) and @clock - last.earned_at < @rates.in_force.send_interval { return }
  @answer = Answer { earned_at: @clock, serial: @next_serial }
}

fn Link.evidence(self, packet: Packet) -> Evidence {
  if @phase.is_live()
      and @peer.heard is some(heard)
      and not packet.stamp.follows(heard.packet.stamp) {
    return :restarted
  }

  hears_us = @listener().is_echoed(packet, @phase.attempt_serial)
  match packet.state {
    :down => if packet.timed_out { :timed_out } else { :starting }
    :connecting => if hears_us { :answering } else { :unproven }
    :up => if hears_us { :established } else { :unproven }
    :disabled => :disabled
  }
}

// Acts on a packet, and reports whatever that changed. It's inline since every heartbeat comes
// here.
inline fn Link.accept(edit self, edit changes: List<Change>, arrival: Arrival, bytes: [u8]) {
  proved require arrival.packet.stamp.sender != @id
  proved require if @signer is some(signer) {
    signing.is_laid_out(bytes) and arrival.shares_newest_key == signer.shares_newest_key_spec(bytes)
  }

  before = @status()
  us = @listener()
  packet = arrival.packet
  move = next_move(us.state, @evidence(packet))
  @peer.hear(packet, @clock, us)
  if move is some(step) { @phase = @phase.after(step, @next_serial) }

  confirms_rates = @rates.unconfirmed_serial is some(serial) and us.is_echoed(packet, serial)
  if confirms_rates { @rates.confirm() }

  var confirms_key = false
  if edit @signer is some(signer) {
    @peer.keep_front(signing.front_of(bytes))
    confirms_key = arrival.shares_newest_key
      and signer.keyring.unconfirmed_serial is some(serial)
      and us.is_echoed(packet, serial)

    if confirms_key {
      signer.keyring.confirm()
      @peer.forget_unvouched_former(signer)
    }

    @reliance.hear(signer, arrival, bytes, us, confirms_key)
  }

  // An end that stays down or disabled listens to anyone, so a new pace can't count as news.
  if not @phase.is_live() and @state() == us.state and @has_new_pace() { @earn_answer() }

  @report(edit changes, before, diagnose(move, confirms_key, confirms_rates))
}

// The diagnosis for the state outranks the key's, which outranks the rates'.
fn diagnose(move: Move?, confirms_key: Bool, confirms_rates: Bool) -> Diagnosis {
  if move is some(step) { return step.diagnosis }
  if confirms_key { return :key_confirmed }
  if confirms_rates { :rates_confirmed } else { :peer_stated_rates }
}

fn Link.make_move(edit self, edit changes: List<Change>, move: Move) {
  proved require move.to is :down | :disabled
  proved require move.diagnosis != :silence

  before = @status()
  @phase = @phase.after(move, @next_serial)
  @report(edit changes, before, move.diagnosis)
}

fn Link.report(self, edit changes: List<Change>, before: Status, diagnosis: Diagnosis) {
  after = @status()
  if after != before {
    changes.push(Change { at: @clock, before, after, diagnosis })
  }
}
