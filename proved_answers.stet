// How many packets a link sends early, which is what answers may cost. That goes for all of them,
// whether an unknown id, a new pace or a doubt earned them. This file is only here for its proofs.
must only panic explicitly

import ./heartbeats { Change, Link, Sent, Status }
import ./proved_calls { Call }

// What an owner sees of its link. A packet is extra if it leaves in the first 75% of an interval,
// though no news was reported since the last one.
pub data Watch { link: Link, has_changed: Bool = true, extras: Int = 0 }

// Starting from any state, and whatever arrives, a link sends no more than one extra packet for
// each of its own send intervals. `interval` is the shortest that it goes by during these calls.
pub fn count_extras(
  link: Link,
  interval: Duration,
  calls: [(MonotonicTime, Call<List<u8>>)],
) -> Watch {
  require 0s < interval <= link.rates.in_force.send_interval
  require calls.all(((_, call)) => is_no_faster(call, interval))

  claim (result.extras - 1) * interval.micros() <= (result.link.clock - link.clock).micros()

  var watch = Watch { link }
  for (now, call) in calls {
    invariant is_within_limit(watch, link.clock, interval)

    make_call(edit watch, now, call)
  }

  watch
}

fn is_no_faster(call: Call<List<u8>>, interval: Duration) -> Bool {
  if call is :set_rates(rates) { rates.send_interval >= interval } else { true }
}

fn make_call(edit watch: Watch, now: MonotonicTime, call: Call<List<u8>>) {
  match call {
    :tick(random) => watch.tick(now, random)
    :receive(bytes) => watch.note(watch.link.receive(bytes, now) catch _ { [] })
    :set_rates(rates) => watch.note(watch.link.set_rates(rates, now))
    :set_key(key) => watch.note(watch.link.set_key(key, now) catch _ { [] })
    :remove_key(fingerprint) => watch.note(watch.link.remove_key(fingerprint, now) catch _ { [] })
    :disable => watch.note(watch.link.disable(now))
    :enable => watch.note(watch.link.enable(now))
  }
}

fn Watch.tick(edit self, now: MonotonicTime, random: u64) {
  last_sent = @link.sent
  tick = @link.tick(now, random)
  @note(tick.changes)
  if tick.packet is none { return }

  if not @has_changed and last_sent is some(last) and is_early(@link, last) { @extras += 1 }
  @has_changed = false
}

fn is_early(link: Link, last: Sent) -> Bool {
  var interval: Duration = link.status().outgoing.interval

  // The pace that our last packet gave may still hold, and the news of a removal is repeated. But
  // neither excuses a packet that's early by our own interval.
  if link.state() is :down | :disabled {
    interval = min(interval, last.packet.rates.send_interval)
    if link.peer.doubted_at is some(since) { interval = min(interval, last.at - since) }
    interval = max(interval, link.rates.in_force.send_interval)
  }

  link.clock < MonotonicTime.distant_future()
    and (link.clock - last.at).micros() < interval.micros() * 3 / 4
}

fn Watch.note(edit self, changes: [Change]) {
  if changes.any(is_news) { @has_changed = true }
}

// A new pace is only news on a link that's connecting or up. Anyone can ask another for one.
fn is_news(change: Change) -> Bool {
  change.diagnosis is :rates_proposed | :key_proposed | :key_removed
    or change.after.state != change.before.state
    or (change.after.state is :connecting | :up
      and our_side(change.before) != our_side(change.after))
}

fn our_side(status: Status) -> Status { Status { ..status, incoming: none, keys: [] } }

// The invariant. Each extra packet, and any that's still owed, was earned an interval after the
// last.
spec fn is_within_limit(watch: Watch, start: MonotonicTime, interval: Duration) -> Bool {
  link = watch.link
  earned = watch.extras + if link.owes_answer() and not watch.has_changed { 1 } else { 0 }
  link.clock >= start
    and link.rates.in_force.send_interval >= interval
    and (watch.has_changed or not link.has_news())
    and watch.extras >= 0
    and if earned > 0 {
      link.answer is some(last)
        and last.earned_at <= link.clock
        and (earned - 1) * interval.micros() <= (last.earned_at - start).micros()
    }
}
