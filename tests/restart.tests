import heartbeats { Link, Rates, State }
import ./helpers { at, carry, deliver, diagnoses, new_ends, rates_of, send, up_ends }

test "a restart is diagnosed, and the link comes back, even if the peer reuses its id" {
  var ends = up_ends()
  ends.b = Link.new(each(3, 2), rates_of(100ms), at(10ms))

  // So far it could be a straggler, so it neither ends the link nor keeps it alive.
  expect carry(edit ends.b, edit ends.a, 10ms) == []
  expect ends.a.deadline() == at(300ms)

  _ = carry(edit ends.a, edit ends.b, 75ms)
  expect ends.b.state() == :down
  expect carry(edit ends.b, edit ends.a, 85ms) == [:peer_restarted]
  expect carry(edit ends.a, edit ends.b, 86ms) == [:peer_heard]
  expect carry(edit ends.b, edit ends.a, 87ms) == [:both_ways_confirmed]
  expect carry(edit ends.a, edit ends.b, 88ms) == [:both_ways_confirmed]
}

test "a straggler from the peer's earlier run doesn't upset the link" {
  var ends = new_ends(), earlier_run = Link.new(3, rates_of(100ms), at(0s))
  first = send(edit ends.a, 0s)
  _ = deliver(edit earlier_run, first, 0s)
  straggler = send(edit earlier_run, 0s)

  _ = deliver(edit ends.b, first, 1ms)
  expect carry(edit ends.b, edit ends.a, 2ms) == [:both_ways_confirmed]
  expect deliver(edit ends.a, straggler, 3ms) == []
  expect ends.a.deadline() == at(302ms)
}

test "another id doesn't upset a link that's connecting or up, or keep it alive" {
  var ends = new_ends(), stranger = Link.new(3, rates_of(1s), at(0s))
  _ = carry(edit ends.b, edit ends.a, 0s)
  if each(false, true) {
    _ = carry(edit ends.a, edit ends.b, 0s)
    expect carry(edit ends.b, edit ends.a, 0s) == [:both_ways_confirmed]
  }

  if each(false, true) { _ = stranger.disable(at(0s)) }
  before = ends.a.status()
  expect carry(edit stranger, edit ends.a, 300ms - 1us) == []
  expect ends.a.status() == before and ends.a.deadline() == at(300ms)
}

test "an echo of another end's packet doesn't pass for a restart" {
  var ends = up_ends(), stranger = Link.new(3, rates_of(100ms), at(0s))
  var its_peer = Link.new(4, rates_of(10ms), at(0s))
  for beat in 0..3 { _ = carry(edit its_peer, edit stranger, beat * 10ms) }
  _ = send(edit ends.a, 75ms)
  expect carry(edit stranger, edit ends.a, 80ms) == []
}

test "a new peer that arrives at the old one's deadline is heard" {
  var ends = up_ends()
  ends.b = Link.new(3, rates_of(100ms), at(300ms))
  expect carry(edit ends.b, edit ends.a, 300ms) == [:silence, :peer_heard]
}

test "an end that's down takes a new peer at once" {
  var ends = up_ends()
  expect diagnoses(ends.a.tick(at(1s), 0).changes) == [:silence]
  ends.b = Link.new(3, rates_of(100ms), at(1s))
  expect carry(edit ends.b, edit ends.a, 1s) == [:peer_heard]
}

test "a restart is diagnosed on a link that's only connecting" {
  var ends = new_ends()
  _ = carry(edit ends.b, edit ends.a, 0s)
  ends.b = Link.new(3, rates_of(100ms), at(10ms))
  _ = carry(edit ends.a, edit ends.b, 10ms)
  expect carry(edit ends.b, edit ends.a, 11ms) == [:peer_restarted]
}

test "a peer that has turned to a straggler of ours is said to have stopped hearing us" {
  var ends = up_ends(), earlier_run = Link.new(3, rates_of(100ms), at(0s))
  _ = ends.b.disable(at(10ms))
  _ = ends.b.enable(at(10ms))
  expect carry(edit earlier_run, edit ends.b, 10ms) == [:peer_heard]
  expect carry(edit ends.b, edit ends.a, 11ms) == [:peer_cannot_hear_us]

  // The peer only now learns that the run which it heard is over.
  expect carry(edit ends.a, edit ends.b, 12ms) == [:peer_restarted]
  expect carry(edit ends.b, edit ends.a, 13ms) == [:peer_heard]
  expect carry(edit ends.a, edit ends.b, 14ms) == [:both_ways_confirmed]
  expect carry(edit ends.b, edit ends.a, 15ms) == [:both_ways_confirmed]
}

test "an end that falls and is connecting again before it ticks answers at once" {
  var ends = new_ends(Rates { send_interval: 1h, receive_interval: 100ms })
  expect carry(edit ends.b, edit ends.a, 0s) == [:peer_heard]
  _ = send(edit ends.a, 0s)

  if each(false, true) { ends.b = Link.new(3, rates_of(100ms), at(300ms)) }
  expect carry(edit ends.b, edit ends.a, 300ms) == [:silence, :peer_heard]
  expect ends.a.next_tick() - at(300ms) == 0s
  expect carry(edit ends.a, edit ends.b, 300ms) == [:both_ways_confirmed]
  expect carry(edit ends.b, edit ends.a, 300ms) == [:both_ways_confirmed]
}

test "a new peer doesn't give up on an end that still sends at the old one's slow pace" {
  var ends = up_ends(rates_of(20ms), rates_of(1s))
  ends.b = Link.new(3, rates_of(20ms), at(10s))

  // Each packet takes 50ms, so a round trip is longer than three of the new intervals.
  expect deliver(edit ends.b, send(edit ends.a, 10s), 10_050ms) == [:peer_heard]
  expect deliver(edit ends.a, send(edit ends.b, 10_050ms), 10_100ms) == [:both_ways_confirmed]
  expect deliver(edit ends.b, send(edit ends.a, 10_100ms), 10_150ms) == [:both_ways_confirmed]
  expect ends.b.deadline() == at(10_210ms)
}

test "a run that was replaced only comes back by a later packet, while the link is down" {
  var ends = new_ends(rates_of(100ms), rates_of(1h))
  first = send(edit ends.b, 0s)
  _ = ends.b.set_rates(rates_of(2h), at(0s))
  delayed = send(edit ends.b, 0s)
  expect deliver(edit ends.a, first, 0s) == [:peer_heard]

  ends.b = Link.new(3, rates_of(100ms), at(1ms))
  _ = carry(edit ends.a, edit ends.b, 1ms)
  expect carry(edit ends.b, edit ends.a, 2ms) == [:peer_restarted]
  expect deliver(edit ends.a, first, 3ms) == []
  expect diagnoses((copy ends.a).receive(delayed, at(3ms))) == [:peer_heard]

  state = each(State.disabled, :connecting, :up)
  match state {
    :connecting => _ = carry(edit ends.b, edit ends.a, 77ms)
    :up => {
      _ = carry(edit ends.a, edit ends.b, 77ms)
      _ = carry(edit ends.b, edit ends.a, 77ms)
    }
    else => _ = ends.a.disable(at(77ms))
  }

  // It doesn't even earn an answer.
  _ = send(edit ends.a, 77ms)
  expect deliver(edit ends.a, each(first, delayed), 77ms) == []
  expect ends.a.state() == state and ends.a.status().outgoing.interval == 100ms
  expect ends.a.next_tick() == at(152ms)
}

test "an overtaken answer from a run that's over doesn't bring the link up" {
  var ends = new_ends()
  _ = carry(edit ends.a, edit ends.b, 0s)
  overtaken = send(edit ends.b, 0s)
  _ = ends.b.disable(at(1ms))
  _ = carry(edit ends.b, edit ends.a, 1ms)

  ends.b = Link.new(3, rates_of(100ms), at(2ms))
  _ = ends.b.disable(at(2ms))
  _ = carry(edit ends.b, edit ends.a, 2ms)
  expect deliver(edit ends.a, overtaken, 3ms) == []
}

test "an end that turned to a straggler goes back to its real peer" {
  var ends = up_ends(), earlier_run = Link.new(3, rates_of(1h), at(0s))
  _ = ends.a.disable(at(10ms))
  expect carry(edit earlier_run, edit ends.a, 10ms) == [:peer_stated_rates]
  expect carry(edit ends.b, edit ends.a, 75ms) == [:peer_stated_rates]
  expect ends.a.status().outgoing.interval == 100ms
}
