import heartbeats { Pace, Rates }
import ./helpers { at, carry, deliver, diagnoses, new_ends, rates_of, send, up_ends }
import ./pair { up_until }
import ./sides { a, b }

const usual = rates_of(100ms)
const slow_sender = Rates { ..usual, send_interval: 1s }

// Its peer's deadline is far enough off that the peer's next tick is for a heartbeat.
const many_misses = Rates { ..usual, misses: 20 }

test "sending slows down only after the peer confirms" {
  var ends = up_ends(usual, many_misses)
  expect diagnoses(ends.a.set_rates(slow_sender, at(10ms))) == [:rates_proposed]
  expect ends.a.status().unconfirmed == slow_sender

  // The proposal is lost, so the peer's next heartbeat confirms nothing.
  _ = send(edit ends.a, 10ms)
  expect carry(edit ends.b, edit ends.a, 75ms) == []
  expect ends.a.next_tick() == at(85ms)

  expect carry(edit ends.a, edit ends.b, 85ms) == [:peer_stated_rates]
  expect ends.b.deadline() == at(85ms + 3s)
  expect ends.a.status().outgoing.interval == 100ms

  expect carry(edit ends.b, edit ends.a, 150ms) == [:rates_confirmed]
  expect ends.a.status().outgoing.interval == 1s and ends.a.status().unconfirmed is none
  expect ends.a.next_tick() == at(85ms + 750ms)
}

test "sending speeds up at once, as far as the peer can receive" {
  var ends = up_ends(slow_sender)
  _ = ends.a.set_rates(Rates { ..usual, send_interval: 1ms }, at(10ms))
  expect carry(edit ends.a, edit ends.b, 10ms) == [:peer_stated_rates]
  expect ends.a.next_tick() == at(85ms) and ends.b.deadline() == at(310ms)
}

test "asking the peer to slow down lengthens our wait at once" {
  var ends = up_ends(many_misses)
  _ = ends.a.set_rates(Rates { ..many_misses, receive_interval: 1s }, at(10ms))
  expect ends.a.deadline() == at(3s)
  _ = carry(edit ends.a, edit ends.b, 10ms)
  expect carry(edit ends.b, edit ends.a, 10ms) == [:rates_confirmed]
  expect ends.b.next_tick() == at(10ms + 750ms)
}

test "asking the peer to speed up shortens our wait only after it confirms" {
  var ends = up_ends(Rates { ..usual, receive_interval: 1s })
  _ = ends.a.set_rates(usual, at(200ms))
  expect ends.a.deadline() == at(3s)
  _ = carry(edit ends.a, edit ends.b, 200ms)
  expect carry(edit ends.b, edit ends.a, 200ms) == [:rates_confirmed]
  expect ends.a.deadline() == at(500ms)
}

test "stating a slower send interval doesn't lengthen our wait" {
  var ends = up_ends()
  _ = ends.a.set_rates(slow_sender, at(10ms))
  expect ends.a.deadline() == at(300ms)
  expect diagnoses(ends.a.tick(at(300ms), 0).changes) == [:silence]
}

test "stating a faster receive interval doesn't speed up our sending" {
  var ends = up_ends(usual, Rates { ..usual, receive_interval: 1ms })
  _ = ends.a.set_rates(Rates { ..usual, receive_interval: 10ms }, at(10ms))
  _ = send(edit ends.a, 10ms)
  expect ends.a.next_tick() == at(85ms)
}

test "a late confirmation of one change doesn't confirm the next" {
  var ends = up_ends()
  _ = ends.a.set_rates(slow_sender, at(10ms))
  _ = carry(edit ends.a, edit ends.b, 10ms)
  late = send(edit ends.b, 75ms)
  _ = ends.a.set_rates(Rates { ..usual, send_interval: 1m }, at(80ms))
  _ = send(edit ends.a, 80ms)
  expect deliver(edit ends.a, late, 90ms) == []
  expect ends.a.status().outgoing.interval == 100ms
}

test "a change that's taken back still counts until the peer has heard both" {
  var ends = up_ends(slow_sender)
  _ = ends.a.set_rates(usual, at(10ms))
  _ = carry(edit ends.a, edit ends.b, 10ms)
  _ = ends.a.set_rates(slow_sender, at(20ms))
  expect ends.a.status().outgoing.interval == 100ms
}

test "more misses are counted on only after the peer confirms" {
  var ends = up_ends()
  _ = ends.a.set_rates(Rates { ..usual, misses: 9 }, at(10ms))
  _ = carry(edit ends.a, edit ends.b, 10ms)
  expect ends.a.status().outgoing.misses == 3 and ends.b.deadline() == at(910ms)
  _ = carry(edit ends.b, edit ends.a, 75ms)
  expect ends.a.status().outgoing == Pace { interval: 100ms, misses: 9 }
}

test "stating the same rates again changes nothing" {
  var ends = up_ends()
  expect ends.a.set_rates(usual, at(10ms)) == []
  expect ends.a.next_tick() == at(75ms)
}

test "slower rates don't hide a deadline that has passed" {
  var ends = up_ends()
  expect diagnoses(ends.a.set_rates(rates_of(1s), at(300ms))) == [:silence, :rates_proposed]
}

test "rates that were stated before the link came up are confirmed by the handshake" {
  var ends = new_ends()
  _ = ends.a.set_rates(slow_sender, at(0s))
  _ = carry(edit ends.a, edit ends.b, 0s)
  expect carry(edit ends.b, edit ends.a, 0s) == [:both_ways_confirmed]
  expect ends.a.status().outgoing.interval == 1s and ends.a.status().unconfirmed is none
}

test "slower rates stay unconfirmed, and sending doesn't slow down, while the peer is dead" {
  var network = up_until(1s)
  network.ends[b].is_cut = true
  network.run_until(2s)
  network.set_rates(a, rates_of(1s))
  network.run_until(10s)
  expect network.reports(a) == [(1278ms, :silence), (2s, :rates_proposed)]
  expect network.send_times(a, 2s) == List.filled_by(107, beat => 2s + beat * 75ms)
  expect network.ends[a].link.next_tick() == at(10_025ms)
  expect network.ends[a].link.status().unconfirmed == rates_of(1s)
}
