// A key that's removed may have leaked, so an end doubts what only that key vouched for. In most of
// these tests someone has key 1, and forges packets with it. Then the owners turn to key 2.
import heartbeats { Pace, State }
import ./helpers { at, diagnoses, fingerprint, key, rates_of, send }
import ./layout { echo_in, heartbeat_in, signed, stamp_in }
import ./mesh { Mesh, new_mesh }
import ./pair { settle, state_key, up_until }
import ./sides { Side, a, b }

// The last heartbeat that was sent to this end, with another serial number and intervals.
fn altered(mesh: Mesh, target: Int, serial: u64, interval: Duration) -> List<u8> {
  var heartbeat = copy heartbeat_in(mesh.runs[1 - target].last_packet)
  heartbeat.store_be64(layout.serial_at, serial)
  for place in [layout.send_interval_at, layout.receive_interval_at] {
    heartbeat.store_be64(place, u64(interval.micros()))
  }

  heartbeat
}

// README.md's steps for a key that has leaked.
fn replace_leaked_key(edit mesh: Mesh, end: Int, pause: Duration = 100ms) {
  _ = mesh.runs[end].link.set_key(key(2), mesh.now)
  _ = mesh.runs[end].link.disable(mesh.now)
  mesh.run(pause)

  // It's already gone if key 2 was confirmed in the meantime.
  _ = mesh.runs[end].link.remove_key(fingerprint(1), mesh.now) catch :key_not_held { [] }
  _ = mesh.runs[end].link.enable(mesh.now)
  mesh.run(pause)
}

// Both ends are up at 100ms each way, and stay so.
fn expect_usual_pace(edit mesh: Mesh) {
  pace = Pace { interval: 100ms, misses: 3 }
  for run in mesh.runs {
    expect run.link.status().outgoing == pace and run.link.status().incoming == pace
  }

  mesh.expect_stays_up([a, b], 2s)
}

fn expect_mended(edit mesh: Mesh) {
  for run in mesh.runs { expect run.link.status().keys == [fingerprint(2)] }
  expect_usual_pace(edit mesh)
}

test "a forged serial number at each end is no obstacle once the leaked key is removed" {
  interval = each(100ms, 1h)
  var mesh = new_mesh()
  mesh.run_until(1s)
  for end in [a, b] {
    mesh.deliver(end, signed(altered(mesh, end, 1_000_000_000, interval), end, [1]))
  }

  mesh.run_until(5s)
  for end in [a, b] { replace_leaked_key(edit mesh, end) }
  mesh.run_until(6s)
  expect_mended(edit mesh)
}

// The first is the real peer's.
type Sender = u64 where 0 <= it <= 2

table Lead | serials: u64 {
  next     | 1
  near     | 4
  far      | 1_000_000_000
  furthest | 18_446_744_073_000_000_000
}

table ForgedPace | interval: Duration {
  fastest        | 2us
  usual          | 100ms
  hourly         | 1h
  slowest        | 4_503_599_627_370_496us
}

data Forgery {
  sender: Sender,
  lead: Lead,
  state: State,
  pace: ForgedPace,

  // Whether it echoes the target's last packet, which can pass for a restart.
  has_fresh_echo: Bool,

  // Whether key 1's signature is among others that the target can't check.
  is_padded: Bool,
}

fn forge(edit mesh: Mesh, target: Side, forgery: Forgery) {
  serial = heartbeat_in(mesh.runs[1 - target].last_packet).load_be64(layout.serial_at)
  var heartbeat = altered(mesh, target, serial + forgery.lead.serials, forgery.pace.interval)
  heartbeat[layout.state_at] = forgery.state.code
  if forgery.sender > 0 { heartbeat.store_be64(layout.sender_at, 100 + forgery.sender) }
  if forgery.has_fresh_echo {
    stamp = stamp_in(mesh.runs[target].last_packet)
    heartbeat[layout.echo_at..layout.echo_at + stamp.size].copy_from(stamp)
  }

  mesh.deliver(target, signed(heartbeat, target, if forgery.is_padded { [8, 1, 9] } else { [1] }))
}

// What each end is sent, at about the same time, and the pause after that.
type Forgeries = List<(Forgery?, Forgery?, u8)> where it.size <= 4

fn forge_all(edit mesh: Mesh, forgeries: Forgeries) {
  for (for_a, for_b, pause_ms) in forgeries {
    if for_a is some(forgery) { forge(edit mesh, a, forgery) }
    if for_b is some(forgery) { forge(edit mesh, b, forgery) }
    mesh.run(1ms * Int(pause_ms))
  }
}

// If the path was broken while the owners acted, the ends may take as long again to find each
// other.
test "whatever was forged, the link is up soon after both owners have removed the key" (
  before: Forgeries,
  between: Forgeries,
) {
  var mesh = new_mesh()
  mesh.run_until(200ms)
  forge_all(edit mesh, before)

  start = mesh.now
  is_cut = each(false, true)
  if is_cut {
    for edit run in mesh.runs { run.route = :nowhere }
  }

  replace_leaked_key(edit mesh, a)
  mesh.run(each(0s, 5s))
  forge_all(edit mesh, between)
  replace_leaked_key(edit mesh, b)

  mesh.join(a, b)
  mesh.run(500ms + if is_cut { mesh.now - start } else { 0s })
  expect_mended(edit mesh)
}

// At 2s both ends take an hourly forgery, which is signed with these keys. They hold key 2, which
// isn't in use.
fn forged_with_spare_key(values: [u8]) -> Mesh {
  var mesh = new_mesh()
  mesh.run_until(1s)
  for end in [a, b] {
    for value in [2, u8(3 + end)] { _ = mesh.runs[end].link.set_key(key(value), mesh.now) }
  }

  mesh.run_until(2s)
  for end in [a, b] {
    mesh.deliver(end, signed(altered(mesh, end, 1_000_000_000, 1h), end, values))
  }

  mesh
}

test "a forgery is no obstacle either if the key wasn't in use, and one owner didn't disable" {
  var mesh = forged_with_spare_key([8, 2, 9])
  for end in each([a, b], [b, a]) {
    mesh.run(1s)
    if end == b { _ = mesh.runs[end].link.disable(mesh.now) }
    _ = mesh.runs[end].link.remove_key(fingerprint(2), mesh.now)
    _ = mesh.runs[end].link.enable(mesh.now)
  }

  mesh.run(500ms)
  for run in mesh.runs { expect run.link.status().outgoing.interval == 100ms }
  mesh.expect_stays_up([a, b], 2s)
}

// Both owners remove the leaked key at 3s, and neither disables.
fn up_on_forgeries() -> Mesh {
  var mesh = forged_with_spare_key([6, 7, 2])
  mesh.run_until(3s)
  for edit run in mesh.runs {
    _ = run.link.remove_key(fingerprint(2), at(3s))
    expect run.link.state() == :up
    run.changes.clear()
  }

  mesh
}

// README.md lists this as a limit.
test "ends that are up on forgeries stay so until the forged deadline, if neither disables" {
  var mesh = up_on_forgeries()
  mesh.run_until(10_803s)
  for end in [a, b] {
    expect mesh.reports(end).first() == (10_802s, :silence)
    expect mesh.reports(end).last() == (10_802s + 2ms, :both_ways_confirmed)
  }
}

test "ends that are up on forgeries find each other as soon as one disables and enables" {
  var mesh = up_on_forgeries()
  mesh.run_until(10s)
  _ = mesh.runs[a].link.disable(mesh.now)
  _ = mesh.runs[a].link.enable(mesh.now)
  mesh.run_until(10_006ms)
  expect_usual_pace(edit mesh)
}

test "a packet that's in doubt isn't accepted twice, even if its echo shows a forgery" {
  var mesh = new_mesh()
  mesh.run_until(1s)
  var heartbeat = altered(mesh, a, 1_000_000_000, 100ms)
  heartbeat[layout.state_at] = State.down.code
  heartbeat.store_be64(layout.echoed_serial_at, 1_000_000_000)
  packet = signed(heartbeat, a, [8, 1, 2])
  mesh.deliver(a, packet)

  edit link = mesh.runs[a].link
  _ = link.set_key(key(2), mesh.now)
  _ = link.remove_key(fingerprint(1), mesh.now)
  expect link.state() == :down and link.receive(packet, mesh.now) == []
}

test "a forced removal lets no duplicate in, even if the last packet could have been forged" {
  var network = up_until(2s)
  state_key(edit network, 2s, b, 2)
  network.run_until(3s)
  if each(false, true) { expect network.set_key(b, 3) }
  network.run_until(3010ms)

  edit link = network.ends[a].link
  _ = link.set_key(key(2), at(3010ms))
  _ = link.disable(at(3010ms))
  _ = link.remove_key(fingerprint(1), at(3010ms))
  _ = link.enable(at(3010ms))
  _ = send(edit link, 3010ms)
  for packet in network.departures {
    expect (link.receive(packet.bytes, at(3010ms)) catch :bad_signature { [] }) == []
  }

  expect echo_in(send(edit link, 4s)) == stamp_in(network.last_packet(b))
}

test "a forced removal is repeated at gaps that grow, until they reach a slow peer's own" {
  var network = up_until(2s, b_interval: 1s)
  network.set_enabled(a, false)
  expect network.set_key(a, 2) and network.remove_key(a, 1) is none
  network.run_until(5s)
  expect network.send_times(a, 2s).map(time => (time - 2s).ms())
    == [0, 75, 150, 262, 459, 803, 1406, 2156, 2906]
}

test "a removal makes an end forget the peer's former run only if that could be a forgery" {
  var network = up_until(2s)
  recording = copy network.departures.first_where(packet => packet.end == b)?.bytes else never
  network.restart(b, rates_of(100ms))
  settle(edit network)
  for edit end in network.ends { end.is_cut = true }
  network.run_until(4s)

  removed = u8(each(1, 2))
  expect network.set_key(a, 2) and network.remove_key(a, removed) is none
  expect network.set_key(a, 1)
  expect diagnoses(network.ends[a].link.receive(recording, at(4s)))
    == if removed == 1 { [:peer_heard] } else { [] }
}
