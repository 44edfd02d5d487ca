// Someone has key 1, and forges packets with it. Then the owners turn to key 2.
import heartbeats { Pace }
import sha256
import ./helpers { fingerprint, key, rates_of }
import ./mesh { Mesh }
import ./network { names }

const a = 0
const b = 1

fn new_pair() -> Mesh {
  var mesh = Mesh.new(1, is_signed: true)
  for side in [a, b] { _ = mesh.start(side, rates_of(100ms)) }
  mesh
}

// The last heartbeat that was sent to this end, with another serial number and intervals.
fn altered(mesh: Mesh, target: Int, serial: u64, interval: Duration) -> List<u8> {
  var heartbeat = copy mesh.runs[1 - target].last_packet[2..54]
  heartbeat.store_be64(12, serial)
  for place in [36, 44] { heartbeat.store_be64(place, u64(interval.micros())) }
  heartbeat
}

// Signs with these keys, newest first.
fn signed(heartbeat: [u8], target: Int, values: [u8]) -> List<u8> {
  var bytes = concat([[2, u8(values.size)], heartbeat])
  for value in values {
    message = concat([[1], names[1 - target], [1], names[target], bytes.first_items(86)])
    bytes.extend(sha256.hmac_bytes(key(value), message))
  }

  bytes
}

// README.md's steps for a key that has leaked.
fn replace_leaked_key(edit mesh: Mesh, end: Int, pause: Duration = 100ms) {
  _ = mesh.runs[end].link.set_key(key(2), mesh.now)
  _ = mesh.runs[end].link.disable(mesh.now)
  mesh.run(pause)

  // It's already gone if key 2 was confirmed in the meantime.
  _ = mesh.runs[end].link.remove_key(fingerprint(1), mesh.now) catch :key_not_held { [] }
  _ = mesh.runs[end].link.enable(mesh.now)
  mesh.run(pause)
}

fn expect_mended(edit mesh: Mesh) {
  pace = Pace { interval: 100ms, misses: 3 }
  for run in mesh.runs {
    expect run.link.status().outgoing == pace and run.link.status().incoming == pace
    expect run.link.status().keys == [fingerprint(2)]
  }

  mesh.expect_stays_up([a, b], 2s)
}

test "a forged serial number at each end is no obstacle once the leaked key is removed" {
  interval = each(100ms, 1h)
  var mesh = new_pair()
  mesh.run_until(1s)
  for end in [a, b] {
    mesh.deliver(end, signed(altered(mesh, end, 1_000_000_000, interval), end, [1]))
  }

  mesh.run_until(5s)
  for end in [a, b] { replace_leaked_key(edit mesh, end) }
  mesh.run_until(6s)
  expect_mended(edit mesh)
}
