// What answers to an unknown id are for, and what they may cost. This file is only here for its
// proofs.
must only panic explicitly

import ./heartbeats { Change, Link, Sent, Status }
import ./proved_calls { Call, Start }

// A link doesn't wait by a dead run's rates. Whatever it has been through, if it's still timing
// that run and packets get through with no delay, it's up with a new run as of that run's first
// heartbeat, which is within the interval that the two agree on.
pub fn comes_back(before: Link, start: Start, random: u64) -> Bool {
  require is_unknown(before, start.id) and before.clock <= start.now
  require before.signer is none
  require is_free_to_answer(before, start.now)
  require before.deadline() is some(deadline)
    and deadline - start.now >= agreed_interval(before, start)

  claim succeeds and result

  var link = copy before, new_run = Link.new(start.id, start.rates, start.now)
  greet(edit link, edit new_run, start.now, random)
  heartbeat = max(start.now, new_run.next_tick())
  show_restart(edit link, edit new_run, heartbeat, random)
  shakes_hands(edit link, edit new_run, heartbeat, random)
    and heartbeat - start.now < agreed_interval(before, start)
}

fn agreed_interval(link: Link, start: Start) -> Duration {
  max(start.rates.send_interval, link.rates.stated.receive_interval)
}

fn is_unknown(link: Link, id: u64) -> Bool {
  id != link.id
    and id != link.peer.heard?.packet.stamp.sender
    and id != link.peer.former?.stamp.sender
}

fn is_free_to_answer(link: Link, now: MonotonicTime) -> Bool {
  last = link.answer else return true
  now - last.earned_at >= link.rates.in_force.send_interval
}

spec fn can_talk(link: Link, new_run: Link) -> Bool {
  link.signer is none and new_run.signer is none
}

// The new run's first packet, and the answer to it.
fn greet(edit link: Link, edit new_run: Link, now: MonotonicTime, random: u64) {
  proved require is_unknown(link, new_run.id) and link.clock <= now and is_free_to_answer(link, now)
  proved require link.deadline() is some(deadline) and now < deadline
  proved require can_talk(link, new_run)
  proved require new_run.peer.heard is none
    and new_run.sent is none
    and new_run.state() == :down
    and new_run.clock == now

  claim succeeds
  claim link.deadline() == (old link).deadline()
    and link.rates == old link.rates
    and link.clock == now
  claim new_run.rates.stated == old new_run.rates.stated
    and new_run.clock == now
    and new_run.sent?.at == now
  claim new_run.peer.heard?.packet.rates.receive_interval == link.rates.stated.receive_interval
  claim can_show_restart(link, new_run)

  pass(edit new_run, edit link, now, random)
  pass(edit link, edit new_run, now, random)
}

// The new run is down, and has heard a packet that we sent after last hearing the old run.
spec fn can_show_restart(link: Link, new_run: Link) -> Bool {
  is_unknown(link, new_run.id)
    and can_talk(link, new_run)
    and new_run.state() == :down
    and link.peer.heard is some(last)
    and new_run.peer.heard is some(heard)
    and heard.packet.stamp.sender == link.id
    and last.next_serial <= heard.packet.stamp.serial < link.next_serial
}

fn show_restart(edit link: Link, edit new_run: Link, now: MonotonicTime, random: u64) {
  proved require can_show_restart(link, new_run)
    and link.clock <= now
    and new_run.clock <= now
    and new_run.next_tick() <= now
  proved require link.deadline() is some(deadline) and now < deadline

  claim succeeds
  claim is_ready(link, new_run, now)

  pass(edit new_run, edit link, now, random)
}

// Both ends are down and go by each other, and we have yet to send the first of the three steps.
spec fn is_ready(link: Link, new_run: Link, now: MonotonicTime) -> Bool {
  link.id != new_run.id
    and can_talk(link, new_run)
    and link.clock == now
    and now < MonotonicTime.distant_future()
    and new_run.clock == now
    and link.state() == :down
    and new_run.state() == :down
    and link.phase.attempt_serial == link.next_serial
    and link.peer.heard is some(last)
    and last.packet.stamp.sender == new_run.id
    and last.packet.stamp.serial < new_run.next_serial
    and new_run.peer.heard is some(heard)
    and heard.packet.stamp.sender == link.id
    and heard.packet.stamp.serial < link.next_serial
}

fn shakes_hands(edit link: Link, edit new_run: Link, now: MonotonicTime, random: u64) -> Bool {
  proved require is_ready(link, new_run, now)

  claim succeeds and result

  pass(edit link, edit new_run, now, random)
  prove new_run.state() == :connecting  // The first step.
  pass(edit new_run, edit link, now, random)
  prove link.state() == :up  // The second.
  pass(edit link, edit new_run, now, random)
  link.state() == :up and new_run.state() == :up
}

// Carries a packet with no delay, if one is due.
fn pass(edit from: Link, edit to: Link, now: MonotonicTime, random: u64) {
  proved require can_talk(from, to)

  claim succeeds

  if from.tick(now, random).packet is some(bytes) { _ = to.receive(bytes, now) }
}

// What an owner sees of its link. A packet is extra if it leaves in the first 75% of an interval,
// though no news was reported since the last one.
pub data Watch { link: Link, has_changed: Bool = true, extras: Int = 0 }

// Starting from any state, and whatever arrives, a link sends no more than one extra packet for
// each of its own send intervals. `interval` is the shortest that it goes by during these calls.
pub fn count_extras(
  link: Link,
  interval: Duration,
  calls: [(MonotonicTime, Call<List<u8>>)],
) -> Watch {
  require 0s < interval <= link.rates.in_force.send_interval
  require calls.all(((_, call)) => is_no_faster(call, interval))

  claim (result.extras - 1) * interval.micros() <= (result.link.clock - link.clock).micros()

  var watch = Watch { link }
  for (now, call) in calls {
    invariant is_within_limit(watch, link.clock, interval)

    make_call(edit watch, now, call)
  }

  watch
}

fn is_no_faster(call: Call<List<u8>>, interval: Duration) -> Bool {
  if call is :set_rates(rates) { rates.send_interval >= interval } else { true }
}

fn make_call(edit watch: Watch, now: MonotonicTime, call: Call<List<u8>>) {
  match call {
    :tick(random) => watch.tick(now, random)
    :receive(bytes) => watch.note(watch.link.receive(bytes, now) catch _ { [] })
    :set_rates(rates) => watch.note(watch.link.set_rates(rates, now))
    :set_key(key) => watch.note(watch.link.set_key(key, now) catch _ { [] })
    :remove_key(fingerprint) => watch.note(watch.link.remove_key(fingerprint, now) catch _ { [] })
    :disable => watch.note(watch.link.disable(now))
    :enable => watch.note(watch.link.enable(now))
  }
}

fn Watch.tick(edit self, now: MonotonicTime, random: u64) {
  last_sent = @link.sent
  tick = @link.tick(now, random)
  @note(tick.changes)
  if tick.packet is none { return }

  if not @has_changed and last_sent is some(last) and is_early(@link, last) { @extras += 1 }
  @has_changed = false
}

fn is_early(link: Link, last: Sent) -> Bool {
  var interval: Duration = link.status().outgoing.interval

  // The pace that our last packet gave may still hold, and the news of a removal is repeated. But
  // neither excuses a packet that's early by our own interval.
  if link.state() is :down | :disabled {
    interval = min(interval, last.packet.rates.send_interval)
    if link.peer.doubted_at is some(since) { interval = min(interval, last.at - since) }
    interval = max(interval, link.rates.in_force.send_interval)
  }

  link.clock < MonotonicTime.distant_future()
    and (link.clock - last.at).micros() < interval.micros() * 3 / 4
}

fn Watch.note(edit self, changes: [Change]) {
  if changes.any(is_news) { @has_changed = true }
}

// A new pace is only news on a link that's connecting or up. Anyone can ask another for one.
fn is_news(change: Change) -> Bool {
  change.diagnosis is :rates_proposed | :key_proposed | :key_removed
    or change.after.state != change.before.state
    or (change.after.state is :connecting | :up
      and our_side(change.before) != our_side(change.after))
}

fn our_side(status: Status) -> Status { Status { ..status, incoming: none, keys: [] } }

// The invariant. Each extra packet, and any that's still owed, was earned an interval after the
// last.
spec fn is_within_limit(watch: Watch, start: MonotonicTime, interval: Duration) -> Bool {
  link = watch.link
  earned = watch.extras + if link.owes_answer() and not watch.has_changed { 1 } else { 0 }
  link.clock >= start
    and link.rates.in_force.send_interval >= interval
    and (watch.has_changed or not link.has_news())
    and watch.extras >= 0
    and if earned > 0 {
      link.answer is some(last)
        and last.earned_at <= link.clock
        and (earned - 1) * interval.micros() <= (last.earned_at - start).micros()
    }
}
