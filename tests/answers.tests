// A link that's connecting or up answers a packet from an id that it doesn't know. One that's down
// or disabled answers a request for a new pace.
import heartbeats { Diagnosis, Interval, Link }
import ./helpers { at, carry, deliver, key, rates_of, send, up_ends }
import ./layout { send_interval_at }
import ./pair { up_until }
import ./sides { a, b }

test "a peer that had asked for hourly heartbeats is back within a second of its restart" {
  var network = up_until(2s, b_interval: 1h, is_signed: false)
  network.restart(b, rates_of(1s))
  network.run_until(3s)
  expect network.reports(a) == [(2751ms, :peer_restarted), (2753ms, :both_ways_confirmed)]
  expect network.reports(b).last() == (2754ms, :both_ways_confirmed)
  expect network.send_times(a, 2s) == [2001ms, 2751ms, 2753ms]
}

test "if the answer is lost, the new run's next heartbeat earns another" {
  var network = up_until(2s, b_interval: 1h, is_signed: false)
  network.restart(b, rates_of(1s))
  network.ends[a].is_cut = true
  network.run_until(2001ms)
  network.ends[a].is_cut = false
  network.run_until(4s)
  expect network.send_times(a, 2s) == [2001ms, 2751ms, 3501ms, 3503ms]
  expect network.reports(a) == [(3501ms, :peer_restarted), (3503ms, :both_ways_confirmed)]
  expect network.reports(b).last() == (3504ms, :both_ways_confirmed)
}

test "an hourly straggler during an outage doesn't keep the link down afterward" {
  var network = up_until(2s, is_signed: false)
  for edit end in network.ends { end.is_cut = true }
  network.run_until(3s)
  network.straggle(a, network.new_straggler(rates_of(1h)))
  network.run_until(4s)
  for edit end in network.ends { end.is_cut = false }
  network.run_until(5s)

  expect network.reports(a) == [
    (2253ms, :silence),
    (3000ms, :peer_heard),
    (4129ms, :peer_restarted),
    (4131ms, :both_ways_confirmed),
  ]

  expect network.reports(b).first() == (2253ms, :silence)
  expect network.reports(b).last() == (4132ms, :both_ways_confirmed)
  expect network.send_times(a, 4s).first() == 4054ms
}

test "a burst of stragglers earns one answer in each of our own send intervals, and nothing else" {
  var network = up_until(2s, b_interval: 1h, is_signed: false)
  straggler = network.new_straggler(rates_of(1h))
  deadline = network.ends[a].link.deadline()
  for _ in 0..1000 {
    network.straggle(a, straggler)
    network.run(1ms)
  }

  expect network.send_times(a, 2s) == List.filled_by(10, beat => 2s + beat * 100ms)
  expect network.ends[a].link.next_tick() == at(2900ms + 45m)
  expect network.send_times(b, 2s) == []
  expect network.reports(a) == [] and network.reports(b) == []
  expect network.ends[a].link.deadline() == deadline
}

test "our own packets, duplicates, those of a run that's over and garbage earn no answer" {
  var network = up_until(2s, b_interval: 1h, is_signed: false)
  network.restart(b, rates_of(1s))
  network.run_until(3s)
  edit link = network.ends[a].link
  due = link.next_tick()
  for departure in network.departures { expect link.receive(departure.bytes, at(3s)) == [] }
  expect link.receive([u8(0xa5); 52], at(3s)) fails :unknown_version(0xa5)
  expect link.next_tick() == due and due > at(3s)
}

test "stragglers that earn answers don't put off the deadline" {
  var network = up_until(2s, is_signed: false)
  network.ends[b].is_cut = true
  straggler = network.new_straggler(rates_of(1h))
  for _ in 0..30 {
    network.straggle(a, straggler)
    network.run(10ms)
  }

  expect network.reports(a).first() == (2253ms, :silence)
}

// Gives a link the first packet of a run that it has never heard, and says whether a tick is due.
fn is_answered(edit link: Link, time: Duration) -> Bool {
  var stranger = Link.new(9, rates_of(1h), at(0s))
  expect deliver(edit link, send(edit stranger, 0s), time) == []
  link.next_tick() <= at(time)
}

test "an answer is the packet that a heartbeat would be" {
  var ends = up_ends()
  var undisturbed = copy ends.a
  expect is_answered(edit ends.a, 10ms)
  expect send(edit ends.a, 10ms) == send(edit undisturbed, 75ms)
  expect ends.a.next_tick() == at(85ms)
}

test "one packet serves for an answer and for news" {
  var ends = up_ends()
  expect is_answered(edit ends.a, 10ms)
  _ = if each(false, true) {
    ends.a.disable(at(10ms))
  } else {
    ends.a.set_rates(rates_of(1s), at(10ms))
  }

  _ = send(edit ends.a, 10ms)
  expect ends.a.next_tick() == at(85ms)
}

test "the wait between answers counts from the packet that earned one, however late the tick" {
  var ends = up_ends(rates_of(100ms), rates_of(1h))
  expect is_answered(edit ends.a, 10ms)
  _ = send(edit ends.a, 60ms)
  expect not is_answered(edit ends.a, 110ms - 1us)
  expect is_answered(edit ends.a, 110ms)
}

test "the wait between answers is the send interval that we go by when the packet arrives" {
  var ends = up_ends(rates_of(100ms), rates_of(1h))
  expect is_answered(edit ends.a, 0s)

  // A slower one only counts once it's confirmed, and a faster one counts at once.
  _ = ends.a.set_rates(rates_of(2h), at(0s))
  _ = send(edit ends.a, 0s)
  expect is_answered(edit ends.a, 100ms)
  _ = carry(edit ends.a, edit ends.b, 100ms)
  expect carry(edit ends.b, edit ends.a, 100ms) == [:rates_confirmed]
  expect not is_answered(edit ends.a, 200ms)

  _ = ends.a.set_rates(rates_of(110ms), at(200ms))
  _ = send(edit ends.a, 200ms)
  expect is_answered(edit ends.a, 210ms)
}

test "recordings that each ask for a new pace don't make an end that's down or disabled flood" {
  is_disabled = each(false, true)
  recordings = [1, 2, 3].map(seconds => {
    var run = Link.new(u64(10 + seconds), rates_of(1s * seconds), at(0s))
    if not is_disabled { _ = run.disable(at(0s)) }
    send(edit run, 0s)
  })

  var link = copy up_ends().a, count = 0
  if is_disabled { _ = link.disable(at(10ms)) }
  _ = send(edit link, 1999ms)
  for ms in 0..1000 {
    now = 2s + 1ms * ms
    _ = deliver(edit link, recordings[ms % 3], now)
    if link.tick(at(now), 0).packet is not none { count += 1 }
    expect link.state() == if is_disabled { :disabled } else { :down }
  }

  expect count <= 25
}

test "recordings that each move our state are each reported, and sent to the peer at once" {
  var old_run = Link.new_signed(9, rates_of(100ms), at(0s), key(1), "b", "a")
  var recordings = List<List<u8>>()
  for _ in 0..2 {
    recordings.push(send(edit old_run, 0s))
    _ = old_run.disable(at(0s))
    recordings.push(send(edit old_run, 0s))
    _ = old_run.enable(at(0s))
  }

  var link = Link.new_signed(1, rates_of(100ms), at(0s), key(1), "a", "b")
  while link.next_tick() < at(1s) { _ = link.tick(link.next_tick(), 0) }
  for place, diagnosis in [Diagnosis.peer_heard, :peer_disabled, :peer_heard, :peer_disabled] {
    now = 1s + 1ms * place
    expect deliver(edit link, recordings[place], now) == [diagnosis]
    expect link.next_tick() == at(now)
    _ = send(edit link, now)
  }

  expect link.next_tick() == at(1078ms)
}

// Gives a disabled link the first packet of a run that asks for this pace.
fn ask_pace(edit link: Link, id: u64, interval: Interval, time: Duration) {
  var run = Link.new(id, rates_of(interval), at(0s))
  expect deliver(edit link, send(edit run, 0s), time) == [:peer_stated_rates]
}

test "a disabled end gives one new pace at once, and the next when its last packet promised" {
  var link = copy up_ends().a
  _ = link.disable(at(0s))
  _ = send(edit link, 0s)
  ask_pace(edit link, 11, 1s, 10ms)
  _ = send(edit link, 10ms)

  ask_pace(edit link, 12, 1h, 110ms - 1us)
  expect link.next_tick() == at(760ms)
  ask_pace(edit link, 13, 200ms, 110ms - 1us)
  expect link.next_tick() == at(160ms)

  // Our own news doesn't wait.
  var changed = copy link
  _ = changed.set_rates(rates_of(150ms), at(110ms - 1us))
  expect changed.next_tick() == at(110ms - 1us)

  ask_pace(edit link, 14, 1h, 110ms)
  expect link.next_tick() == at(110ms)
}

test "a link that's up gives every new pace at once" {
  var ends = up_ends()
  for seconds in 1..=3 {
    _ = ends.b.set_rates(rates_of(1s * seconds), at(1ms))
    _ = carry(edit ends.b, edit ends.a, 1ms)
    expect send(edit ends.a, 1ms).load_be64(send_interval_at) == u64(seconds * 1_000_000)
  }
}
