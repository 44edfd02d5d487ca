// Old and new runs are alive together for a while, as in an upgrade or a failover.
import random
import ./helpers { rates_of }
import ./mesh { Mesh, new_mesh }
import ./settings { Brisk, agreed_interval }
import ./sides { a, b }

test "a second run of the peer is only turned to once the first has stopped" {
  var mesh = new_mesh()
  mesh.run_until(1s)
  mesh.runs[a].changes.clear()
  new_run = mesh.start(b, rates_of(100ms))
  mesh.run_until(2s)
  expect mesh.reports(a) == []
  expect mesh.reports(new_run) == [(1002ms, :peer_stated_rates)]
  expect mesh.runs[new_run].link.state() == :down

  mesh.runs[b].is_running = false
  mesh.run_until(3s)
  expect mesh.reports(a) == [(2051ms, :peer_restarted), (2053ms, :both_ways_confirmed)]
  expect mesh.reports(new_run).last() == (2054ms, :both_ways_confirmed)
}

test "two runs that each heard the other being replaced come up once they're alone" {
  var mesh = Mesh.new(1, is_signed: each(false, true))
  [a1, a2, b1, b2] = [a, a, b, b].map(side => mesh.start(side, rates_of(100ms))) else never
  mesh.join(a1, b1)
  mesh.join(a2, b2)
  mesh.run_until(1s)
  mesh.join(a1, b2)
  mesh.join(a2, b1)
  mesh.run_until(2s)
  for stopped in [a1, b1] { mesh.runs[stopped].is_running = false }
  mesh.join(a2, b2)
  mesh.run_until(3s)
  mesh.expect_stays_up([a2, b2], 10s)
}

test "the link comes back after an upgrade at both ends, whichever run each packet reached" {
  for seed in u64(0)..200 {
    var mesh = Mesh.new(seed, is_signed: false), rng = random.new(seed)
    old_runs = [a, b].map(side => mesh.start(side, rates_of(100ms)))
    mesh.run_until(1s)
    var new_runs = List<Int>()
    for side in [a, b] {
      mesh.run(1ms * rng.below(100))
      new_runs.push(mesh.start(side, rates_of(100ms)))
      for edit run in mesh.runs { run.route = :to_any }
    }

    mesh.run(1s)
    for stopped in old_runs { mesh.runs[stopped].is_running = false }
    mesh.run(2s)
    mesh.expect_stays_up(new_runs, 1s)
  }
}

// Each side has three runs. The even places are one side's, and the odd ones the other's.
type Generation = Int where 0 <= it <= 2
type Place = Int where 0 <= it <= 5

type Shuffle =
  | join(Generation, Generation)
  | send_to(Place, Generation)
  | scatter(Bool)
  | disable_briefly(Place)

type Shuffles = List<(Shuffle, u8)> where it.size <= 8

fn shuffle_paths(edit mesh: Mesh, shuffle: Shuffle) {
  match shuffle {
    :join(first, second) => for generation in 0..3 {
      mesh.join((first + generation) % 3 * 2, (second + generation) % 3 * 2 + 1)
    }
    :send_to(place, generation) => mesh.runs[place].route = :to(generation * 2 + 1 - place % 2)
    :scatter(reaches_all) => for edit run in mesh.runs {
      run.route = if reaches_all { :to_all } else { :to_any }
    }
    :disable_briefly(place) => {
      _ = mesh.runs[place].link.disable(mesh.now)
      _ = mesh.runs[place].link.enable(mesh.now)
    }
  }
}

// The limit is README.md's. Every pair of runs is tried as the two that are left.
test "any two runs come up in time once they're alone, however they overlapped with others" (
  seed: u64,
  settings: [Brisk; 6],
  latency_ms: u8,
  shuffles: Shuffles,
) {
  latency = 1ms * (1 + Int(latency_ms) / 4)
  rates = settings.map(setting => setting.rates())
  var overlap = Mesh.new(seed, is_signed: false, latency)
  for place in 0..6 { _ = overlap.start(place % 2, rates[place]) }
  shuffle_paths(edit overlap, :join(0, 0))
  for (shuffle, pause) in shuffles {
    overlap.run(10ms * Int(pause))
    shuffle_paths(edit overlap, shuffle)
  }

  overlap.run(1s)
  for ours in [0, 2, 4] {
    for theirs in [1, 3, 5] {
      var mesh = copy overlap, old_wait = 0s
      for place, edit run in mesh.runs {
        if place == ours or place == theirs { continue }
        run.is_running = false
        for each in rates {
          old_wait = max(old_wait, agreed_interval(rates[place], each) * rates[place].misses)
        }
      }

      mesh.join(ours, theirs)
      mesh.run(old_wait + agreed_interval(rates[ours], rates[theirs]) * 2 + latency * 6)
      mesh.expect_stays_up([ours, theirs], 2s)
    }
  }
}
