// A link that's connecting or up answers a packet from an id that it doesn't know.
import heartbeats { Diagnosis, Interval }
import ./helpers { at, rates_of }
import ./network { Network, Weather }

const a = 0
const b = 1

// A is at 100ms, each packet takes 1ms, and the link has been up for nearly 2s.
fn two_seconds_with(interval: Interval) -> Network {
  var network = Network.new(1, Weather { has_jitter: false }, rates_of(100ms), rates_of(interval))
  network.run_until(2s)
  expect network.is_settled()
  for edit end in network.ends { end.changes.clear() }
  network
}

fn reports(network: Network, end: Int) -> List<(Duration, Diagnosis)> {
  network.ends[end].changes.map(change => (change.at - at(0s), change.diagnosis))
}

test "a peer that had asked for hourly heartbeats is back within a second of its restart" {
  var network = two_seconds_with(1h)
  network.restart(b, rates_of(1s))
  network.run_until(3s)
  expect reports(network, a) == [(2751ms, :peer_restarted), (2753ms, :both_ways_confirmed)]
  expect reports(network, b).last() == (2754ms, :both_ways_confirmed)
}

test "an hourly straggler during an outage doesn't keep the link down afterward" {
  var network = two_seconds_with(100ms)
  for edit end in network.ends { end.is_cut = true }
  network.run_until(3s)
  network.straggle(a, network.new_straggler(rates_of(1h)))
  network.run_until(4s)
  for edit end in network.ends { end.is_cut = false }
  network.run_until(5s)

  expect reports(network, a) == [
    (2253ms, :silence),
    (3000ms, :peer_heard),
    (4129ms, :peer_restarted),
    (4131ms, :both_ways_confirmed),
  ]

  expect reports(network, b).first() == (2253ms, :silence)
  expect reports(network, b).last() == (4132ms, :both_ways_confirmed)
}
