import heartbeats { Rates }
import ./helpers { at, carry, deliver, diagnoses, new_ends, rates_of, send, up_ends }

test "silence brings the link down at exactly the agreed interval times the peer's misses" {
  var ends = up_ends(
    Rates { send_interval: 10ms, receive_interval: 70ms, misses: 2 },
    Rates { send_interval: 50ms, receive_interval: 20ms, misses: 5 },
  )

  expect ends.a.deadline() == at(350ms) and ends.b.deadline() == at(40ms)
  expect ends.a.tick(at(350ms - 1us), 0).changes == []
  expect ends.a.next_tick() == at(350ms)
  expect diagnoses(ends.a.tick(at(350ms), 0).changes) == [:silence]
  expect ends.a.state() == :down and ends.a.deadline() is none
  expect ends.a.tick(at(1h), 0).changes == []
}

test "each heartbeat moves the deadline, and a duplicate doesn't" {
  var ends = up_ends()
  packet = send(edit ends.b, 80ms)
  _ = deliver(edit ends.a, packet, 85ms)
  expect ends.a.deadline() == at(385ms)
  _ = deliver(edit ends.a, packet, 200ms)
  expect ends.a.deadline() == at(385ms)
}

test "a late tick reports the time of the deadline" {
  var ends = up_ends()
  expect ends.a.tick(at(1h), 0).changes.map(change => change.at) == [at(300ms)]
}

test "a packet at the deadline is too late, even if no tick came first" {
  var ends = up_ends()
  expect deliver(edit ends.a, send(edit ends.b, 80ms), 300ms) == [:silence]
  expect ends.a.state() == :down
}

test "an end that's connecting gives up on a silent peer" {
  var ends = new_ends()
  _ = carry(edit ends.a, edit ends.b, 0s)
  expect diagnoses(ends.b.tick(at(300ms), 0).changes) == [:silence]
}

test "a fault in one direction gets a different diagnosis at each end, and then heals" {
  var ends = up_ends()
  for beat in 1..=3 { expect carry(edit ends.b, edit ends.a, beat * 80ms) == [] }

  tick = ends.b.tick(at(300ms), 0)
  expect diagnoses(tick.changes) == [:silence]
  news = tick.packet else panic("the peer should be told at once")
  expect deliver(edit ends.a, news, 300ms) == [:peer_cannot_hear_us]

  expect carry(edit ends.a, edit ends.b, 301ms) == [:peer_heard]
  expect carry(edit ends.b, edit ends.a, 302ms) == [:both_ways_confirmed]
  expect carry(edit ends.a, edit ends.b, 303ms) == [:both_ways_confirmed]
}

test "an answer from before an outage doesn't bring the link up" {
  var ends = new_ends()
  first = send(edit ends.b, 0s)
  _ = carry(edit ends.a, edit ends.b, 0s)
  delayed_answer = send(edit ends.b, 0s)
  expect deliver(edit ends.a, first, 0s) == [:peer_heard]
  expect deliver(edit ends.a, delayed_answer, 10s) == [:silence]
  expect ends.a.state() == :down
}

test "a slow peer isn't flooded after it falls silent" {
  var ends = up_ends(rates_of(10ms), rates_of(1s))
  _ = ends.a.tick(at(1h), 0)
  expect ends.a.next_tick() == at(1h + 750ms)
}
