import heartbeats { Link, Pace, Rates }
import ./helpers { Ends, at, carry, deliver, new_ends, rates_of, send, up_ends }

test "three packets bring both ends up" {
  var ends = new_ends()
  expect carry(edit ends.a, edit ends.b, 0ms) == [:peer_heard]
  expect ends.a.state() == :down and ends.b.state() == :connecting
  expect carry(edit ends.b, edit ends.a, 1ms) == [:both_ways_confirmed]
  expect ends.a.state() == :up and ends.b.state() == :connecting
  expect carry(edit ends.a, edit ends.b, 2ms) == [:both_ways_confirmed]
  expect ends.b.state() == :up
}

test "ends that start at the same moment come up" {
  var ends = new_ends()
  for diagnosis in [heartbeats.Diagnosis.peer_heard, :both_ways_confirmed] {
    from_a = send(edit ends.a, 0s)
    from_b = send(edit ends.b, 0s)
    expect deliver(edit ends.a, from_b, 0s) == [diagnosis]
    expect deliver(edit ends.b, from_a, 0s) == [diagnosis]
  }
}

test "a link that only works one way never comes up" {
  var ends = new_ends()
  for beat in 0..50 {
    _ = carry(edit ends.a, edit ends.b, beat * 90ms)
    _ = send(edit ends.b, beat * 90ms)
    expect ends.a.state() == :down and ends.b.state() == :connecting
  }
}

test "an end that hears only itself stays down" {
  var link = Link.new(1, rates_of(100ms), at(0s))
  for beat in 0..5 {
    packet = send(edit link, beat * 90ms)
    expect deliver(edit link, packet, beat * 90ms) == []
  }
}

test "an answer that was meant for another end doesn't bring this one up" {
  var ends = new_ends(), other = Link.new(3, rates_of(100ms), at(0s))
  _ = send(edit other, 0s)
  _ = carry(edit ends.a, edit ends.b, 0s)
  _ = carry(edit ends.b, edit other, 0s)
  expect other.state() == :down
}

test "a packet that was overtaken doesn't bring the link down" {
  var ends = new_ends()
  overtaken = send(edit ends.b, 0s)
  _ = carry(edit ends.a, edit ends.b, 0s)
  _ = carry(edit ends.b, edit ends.a, 0s)
  expect deliver(edit ends.a, overtaken, 1ms) == []
  expect ends.a.state() == :up
}

test "garbage is refused" {
  var ends = up_ends()
  expect ends.a.receive("hello", at(1ms)) fails :wrong_size(5)
  expect ends.a.state() == :up
}

test "both ends agree on a pace for each direction" {
  Ends { a, b } = up_ends(
    Rates { send_interval: 10ms, receive_interval: 20ms, misses: 3 },
    Rates { send_interval: 50ms, receive_interval: 30ms, misses: 5 },
  )

  expect a.status().outgoing == Pace { interval: 30ms, misses: 3 }
  expect b.status().outgoing == Pace { interval: 50ms, misses: 5 }
  expect a.status().incoming == b.status().outgoing
  expect b.status().incoming == a.status().outgoing
}

test "a heartbeat leaves when its jitter says, and a late tick causes no burst" {
  var ends = up_ends()
  expect ends.a.next_tick() == at(75ms)
  expect ends.a.tick(at(75ms - 1us), 0).packet is none
  expect ends.a.tick(at(75ms), 150).packet is not none
  expect ends.a.next_tick() == at(165ms)
  expect ends.a.tick(at(280ms), 0).packet is not none
  expect ends.a.tick(at(280ms), 0).packet is none
}

test "a time that's out of order counts as the latest one" {
  var ends = new_ends()
  _ = send(edit ends.b, 10ms)
  changes = ends.b.receive(send(edit ends.a, 0s), at(9ms))
  expect changes.map(change => change.at) == [at(10ms)]
}
