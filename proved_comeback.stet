// How soon a link is back when its peer restarts, which is what answers to an unknown id are for.
// This file is only here for its proofs.
must only panic explicitly

import ./heartbeats { Link }
import ./proved_calls { Start }

// A link doesn't wait by a dead run's rates. Whatever it has been through, if it's still timing
// that run and packets get through with no delay, it's up with a new run as of that run's first
// heartbeat, which is within the interval that the two agree on.
pub fn comes_back(before: Link, start: Start, random: u64) -> Bool {
  require is_unknown(before, start.id) and before.clock <= start.now
  require before.signer is none
  require is_free_to_answer(before, start.now)
  require before.deadline() is some(deadline)
    and deadline - start.now >= agreed_interval(before, start)

  claim succeeds and result

  var link = copy before, new_run = Link.new(start.id, start.rates, start.now)
  greet(edit link, edit new_run, start.now, random)
  heartbeat = max(start.now, new_run.next_tick())
  show_restart(edit link, edit new_run, heartbeat, random)
  shakes_hands(edit link, edit new_run, heartbeat, random)
    and heartbeat - start.now < agreed_interval(before, start)
}

fn agreed_interval(link: Link, start: Start) -> Duration {
  max(start.rates.send_interval, link.rates.stated.receive_interval)
}

fn is_unknown(link: Link, id: u64) -> Bool {
  id != link.id
    and id != link.peer.heard?.packet.stamp.sender
    and id != link.peer.former?.stamp.sender
}

fn is_free_to_answer(link: Link, now: MonotonicTime) -> Bool {
  last = link.answer else return true
  now - last.earned_at >= link.rates.in_force.send_interval
}

spec fn can_talk(link: Link, new_run: Link) -> Bool {
  link.signer is none and new_run.signer is none
}

// The new run's first packet, and the answer to it.
fn greet(edit link: Link, edit new_run: Link, now: MonotonicTime, random: u64) {
  proved require is_unknown(link, new_run.id) and link.clock <= now and is_free_to_answer(link, now)
  proved require link.deadline() is some(deadline) and now < deadline
  proved require can_talk(link, new_run)
  proved require new_run.peer.heard is none
    and new_run.sent is none
    and new_run.state() == :down
    and new_run.clock == now

  claim succeeds
  claim link.deadline() == (old link).deadline()
    and link.rates == old link.rates
    and link.clock == now
  claim new_run.rates.stated == old new_run.rates.stated
    and new_run.clock == now
    and new_run.sent?.at == now
  claim new_run.peer.heard?.packet.rates.receive_interval == link.rates.stated.receive_interval
  claim can_show_restart(link, new_run)

  pass(edit new_run, edit link, now, random)
  pass(edit link, edit new_run, now, random)
}

// The new run is down, and has heard a packet that we sent after last hearing the old run.
spec fn can_show_restart(link: Link, new_run: Link) -> Bool {
  is_unknown(link, new_run.id)
    and can_talk(link, new_run)
    and new_run.state() == :down
    and link.peer.heard is some(last)
    and new_run.peer.heard is some(heard)
    and heard.packet.stamp.sender == link.id
    and last.next_serial <= heard.packet.stamp.serial < link.next_serial
}

fn show_restart(edit link: Link, edit new_run: Link, now: MonotonicTime, random: u64) {
  proved require can_show_restart(link, new_run)
    and link.clock <= now
    and new_run.clock <= now
    and new_run.next_tick() <= now
  proved require link.deadline() is some(deadline) and now < deadline

  claim succeeds
  claim is_ready(link, new_run, now)

  pass(edit new_run, edit link, now, random)
}

// Both ends are down and go by each other, and we have yet to send the first of the three steps.
spec fn is_ready(link: Link, new_run: Link, now: MonotonicTime) -> Bool {
  link.id != new_run.id
    and can_talk(link, new_run)
    and link.clock == now
    and now < MonotonicTime.distant_future()
    and new_run.clock == now
    and link.state() == :down
    and new_run.state() == :down
    and link.phase.attempt_serial == link.next_serial
    and link.peer.heard is some(last)
    and last.packet.stamp.sender == new_run.id
    and last.packet.stamp.serial < new_run.next_serial
    and new_run.peer.heard is some(heard)
    and heard.packet.stamp.sender == link.id
    and heard.packet.stamp.serial < link.next_serial
}

fn shakes_hands(edit link: Link, edit new_run: Link, now: MonotonicTime, random: u64) -> Bool {
  proved require is_ready(link, new_run, now)

  claim succeeds and result

  pass(edit link, edit new_run, now, random)
  prove new_run.state() == :connecting  // The first step.
  pass(edit new_run, edit link, now, random)
  prove link.state() == :up  // The second.
  pass(edit link, edit new_run, now, random)
  link.state() == :up and new_run.state() == :up
}

// Carries a packet with no delay, if one is due.
fn pass(edit from: Link, edit to: Link, now: MonotonicTime, random: u64) {
  proved require can_talk(from, to)

  claim succeeds

  if from.tick(now, random).packet is some(bytes) { _ = to.receive(bytes, now) }
}
