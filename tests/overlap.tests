// Old and new runs are alive together for a while, as in an upgrade or a failover.
import random
import ./helpers { rates_of }
import ./mesh { Mesh }

const a = 0
const b = 1

test "two runs that each heard the other being replaced come up once they're alone" {
  var mesh = Mesh.new(1, is_signed: each(false, true))
  [a1, a2, b1, b2] = [a, a, b, b].map(side => mesh.start(side, rates_of(100ms))) else never
  mesh.join(a1, b1)
  mesh.join(a2, b2)
  mesh.run_until(1s)
  mesh.join(a1, b2)
  mesh.join(a2, b1)
  mesh.run_until(2s)
  for stopped in [a1, b1] { mesh.runs[stopped].is_running = false }
  mesh.join(a2, b2)
  mesh.run_until(3s)
  mesh.expect_stays_up([a2, b2], 10s)
}

test "the link comes back after an upgrade at both ends, whichever run each packet reached" {
  for seed in u64(0)..200 {
    var mesh = Mesh.new(seed, is_signed: false), rng = random.new(seed)
    old_runs = [a, b].map(side => mesh.start(side, rates_of(100ms)))
    mesh.run_until(1s)
    var new_runs = List<Int>()
    for side in [a, b] {
      mesh.run(1ms * rng.below(100))
      new_runs.push(mesh.start(side, rates_of(100ms)))
      for edit run in mesh.runs { run.route = :to_any }
    }

    mesh.run(1s)
    for stopped in old_runs { mesh.runs[stopped].is_running = false }
    mesh.run(2s)
    mesh.expect_stays_up(new_runs, 1s)
  }
}
