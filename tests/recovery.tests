// How soon a link comes back, after dead runs with any rates at all. End 0 is ours, and never
// restarts. The runs that stay are never hourly, so waiting by a dead run's rates would show.
import heartbeats { Rates }
import ./helpers { at, rates_of }
import ./network { Network, Weather }
import ./pair { new_pair }
import ./settings { Brisk, FewKeys, Setting, agreed_interval }
import ./sides { Side }

type Event = restart(Setting) | straggler(Setting) | set_cut(Side, Bool) | disable_briefly(Side)
type Past = List<(Event, u8)> where it.size <= 8

fn live_through(edit network: Network, past: Past) {
  for (event, pause) in past {
    match event {
      :restart(setting) => network.restart(1, setting.rates())
      :straggler(setting) => network.straggle(0, network.new_straggler(setting.rates()))
      :set_cut(end, is_cut) => network.ends[end].is_cut = is_cut
      :disable_briefly(end) => for is_enabled in [false, true] {
        network.set_enabled(end, is_enabled)
      }
    }

    network.run(5ms * Int(pause))
  }

  for edit end in network.ends { end.is_cut = false }
}

// The new run's packet, our answer, its echo of that, and then the three steps.
const trips = 6

test "after a restart, the link is up within our send interval and two of the new run's" (
  seed: u64,
  ours: Brisk,
  old_run: Setting,
  new_run: Brisk,
  latency_ms: u8,
  past: Past,
) {
  latency = 1ms * Int(latency_ms)
  var network = Network.new(seed, Weather { latency }, ours.rates(), old_run.rates())
  network.run(each(0s, 2s))
  live_through(edit network, past)

  network.restart(1, new_run.rates())
  start = network.now
  agreed = agreed_interval(ours.rates(), new_run.rates())
  limit = ours.send.interval + agreed * 2 + latency * trips
  expect network.comes_up_within(limit + agreed)

  // The one case that may take a third interval, which the owner has allowed (NOTES.md).
  was_answered = network.departures.any(packet => packet.end == 0 and packet.at == start + latency)
  if was_answered or not was_connecting_before_report(network) {
    expect network.now - start <= limit
  }
}

// Whether the new run was already connecting when we reported the restart.
fn was_connecting_before_report(network: Network) -> Bool {
  report = network.ends[0].changes.last_where(change => change.diagnosis == :peer_restarted)
    else return false
  network.ends[1].changes.any(change => change.diagnosis == :peer_heard and change.at <= report.at)
}

test "a new run that's connecting too early, and isn't answered at once, takes a third interval" {
  var network = new_pair(latency: 10ms, b_interval: 1h, is_signed: false)

  // A packet that says `down` is on its way while we hear the old run, answer a straggler and hear
  // it again.
  network.ends[0].is_cut = true
  network.run_until(1ms)
  network.set_rates(1, Rates { ..rates_of(1h), misses: 4 })
  network.run_until(5ms)
  network.ends[0].is_cut = false
  network.set_rates(0, Rates { ..rates_of(100ms), misses: 4 })
  network.run_until(10ms)
  network.straggle(0, network.new_straggler(rates_of(1h)))
  network.run_until(12ms)

  // Its three heartbeats earn an answer, show the restart and bring us up.
  network.restart(1, rates_of(1s))
  expect network.comes_up_within(1h)
  expect network.now == at(15ms + 750ms * 3 + 20ms)
}

test "whatever stragglers we took for the peer, the link comes back soon after the path" (
  seed: u64,
  ours: Brisk,
  peer: Brisk,
  latency_ms: u8,
  past: Past,
) {
  var network =
    Network.new(seed, Weather { latency: 1ms * Int(latency_ms) }, ours.rates(), peer.rates())
  network.run(2s)
  for edit end in network.ends { end.is_cut = true }
  network.run(each(0s, 5s))
  live_through(edit network, past.filter(((event, _)) => event is not :restart(_)))
  network.run(12s)
  expect network.is_settled()
}

test "ends that both took a straggler for the peer wait until they give up on it" {
  var network = Network.new(1, Weather {}, rates_of(100ms), rates_of(100ms))
  for end in 0..2 { network.straggle(end, network.new_straggler(rates_of(1h))) }
  expect not network.comes_up_within(3h - 1us)
  expect network.comes_up_within(10ms)
}

test "a new run that took a straggler waits too, if its peer is still timing the old run" {
  var network = Network.new(1, Weather {}, rates_of(100ms), rates_of(1h))
  network.run_until(2s)
  network.restart(1, rates_of(100ms))
  network.straggle(1, network.new_straggler(rates_of(1h)))
  expect not network.comes_up_within(3h - 2s)
  expect network.comes_up_within(3s)
}

test "a peer that restarts with any key that we hold comes back just when an unsigned one would" (
  seed: u64,
  ours: Brisk,
  old_run: Setting,
  new_run: Brisk,
  latency_ms: u8,
  past: Past,
  new_key: FewKeys,
) {
  weather = Weather { latency: 1ms * Int(latency_ms) }
  [unsigned, signed] = [false, true].map(is_signed => {
    var network = Network.new(seed, weather, ours.rates(), old_run.rates(), is_signed)
    for value in [u8(2), 3, 4] { expect network.set_key(0, value) == is_signed }
    network.run(2s)
    live_through(edit network, past)
    network.restart(1, new_run.rates(), new_key)
    expect network.comes_up_within(1m)
    (network.now, network.departures.map(packet => (packet.end, packet.at)))
  }) else never

  expect signed == unsigned
}

test "an end that's down takes a recording of a dead run, until it drops the key that signed it" {
  var network = Network.new(1, Weather {}, rates_of(100ms), rates_of(100ms), is_signed: true)
  recording = network.new_straggler(rates_of(1h))
  is_replaced = each(false, true)
  if is_replaced {
    for end in 0..2 { expect network.set_key(end, 2) }
  }

  network.run(1s)
  for edit end in network.ends { end.is_cut = true }
  network.run(1s)
  network.straggle(0, recording)
  expect network.ends[0].link.state() == if is_replaced { :down } else { :connecting }
}
