// Changing keys on a live link. A key is named by the value of its bytes.
import codec
import heartbeats { Link }
import sha256
import ./helpers { at, fingerprints, key, rates_of, timed_diagnoses, twin_keys, with_bit_flipped }
import ./network { Network }
import ./pair { state_key, up_until }
import ./sides { a, b }

// A has stated key 2, and B has just done so too.
fn halfway() -> Network {
  var network = up_until(2s)
  state_key(edit network, 2s, a, 2)
  expect network.ends[a].link.next_tick() == at(2s)
  expect fingerprints(network.ends[a].link) == ["72cd6e84", "75877bb4"]
  state_key(edit network, 5s, b, 2)
  network.run_until(5s)
  network
}

test "a key is confirmed once both ends have stated it, and that sends nothing early" {
  var network = halfway()
  network.run_until(6s)
  expect network.reports(a) == [(2s, :key_proposed), (5001ms, :key_confirmed)]
  expect network.reports(b) == [(5s, :key_proposed), (5076ms, :key_confirmed)]
  for end in network.ends { expect fingerprints(end.link) == ["75877bb4"] }
  expect network.departures.all(packet => packet.at != at(5001ms) and packet.at != at(5076ms))
}

test "a confirming packet with a bit flipped either fails or does just what the true one does" {
  network = halfway()
  packet = network.last_packet(b)
  var truth = copy network.ends[a].link
  changes = truth.receive(packet, at(5001ms))
  expect changes.map(change => change.diagnosis) == [:key_confirmed]

  for bit in 0..packet.size * 8 {
    var link = copy network.ends[a].link
    expect changes == (link.receive(with_bit_flipped(packet, bit), at(5001ms)) catch _ { continue })
    expect link.deadline() == truth.deadline() and link.next_tick() == truth.next_tick()
    expect link.tick(at(5075ms), 0) == (copy truth).tick(at(5075ms), 0)
  }
}

test "a peer that restarts with a key that was dropped isn't heard" {
  var network = halfway()
  network.run_until(6s)
  network.ends[a].changes.clear()
  network.restart(b, rates_of(100ms), key_value: 1)
  network.run_until(10s)
  expect network.reports(a) == [(6276ms, :silence)] and network.reports(b) == []
  expect network.ends[a].refused > 0 and network.ends[b].refused > 0
}

test "a mistyped key leaves the link up on the old one, until it's put right" {
  var network = up_until(2s)
  state_key(edit network, 2s, a, 2)
  state_key(edit network, 3s, b, 3)
  network.run_until(10s)
  expect network.keys(a) == [1, 2] and network.keys(b) == [1, 3]

  state_key(edit network, 10s, b, 2)
  network.run_until(11s)
  expect network.reports(a) == [(2s, :key_proposed), (10_001ms, :key_confirmed)]
  expect network.reports(b)
    == [(3s, :key_proposed), (10s, :key_proposed), (10_026ms, :key_confirmed)]
  expect network.keys(a) == [2] and network.keys(b) == [2]
}

test "a fifth key is refused, and stating the old key again withdraws the others" {
  var network = up_until(2s)
  for value in [u8(2), 3, 4] { state_key(edit network, 2s, a, value) }
  expect network.ends[a].link.set_key(key(5), at(2s)) fails :too_many_keys
  state_key(edit network, 3s, a, 1)
  expect network.keys(a) == [2, 3, 4, 1]

  network.run_until(4s)
  expect network.reports(a)[3..] == [(3s, :key_proposed), (3003ms, :key_confirmed)]
  expect network.keys(a) == [1] and network.reports(b) == []
}

test "ends that swap their newest keys while packets are in flight confirm neither" {
  var network = up_until(2s, latency: 40ms)
  state_key(edit network, 2s, a, 2)
  state_key(edit network, 2s, b, 3)
  state_key(edit network, 2010ms, a, 3)
  state_key(edit network, 2010ms, b, 2)
  network.run_until(10s)
  expect network.keys(a) == [1, 2, 3] and network.keys(b) == [1, 3, 2]
  for end in [a, b] {
    expect network.reports(end) == [(2s, :key_proposed), (2010ms, :key_proposed)]
  }
}

test "a peer that restarts with just our newest key confirms it, in the change for the restart" {
  var network = up_until(1s, b_interval: 1h)
  state_key(edit network, 1s, a, 2)
  network.run_until(2s)
  network.restart(b, rates_of(1s), key_value: 2)
  network.run_until(2751ms)
  expect network.keys(a) == [2]

  network.run_until(3s)
  expect network.reports(a)
    == [(1s, :key_proposed), (2751ms, :peer_restarted), (2753ms, :both_ways_confirmed)]
  expect network.reports(b).last() == (2754ms, :both_ways_confirmed)
}

test "a packet that confirms a key and rates makes one change, for the key" {
  var network = up_until(2s)
  state_key(edit network, 2s, b, 2)
  state_key(edit network, 3s, a, 2)
  network.set_rates(a, rates_of(1s))
  network.run_until(4s)
  expect network.reports(a)
    == [(3s, :key_proposed), (3s, :rates_proposed), (3002ms, :key_confirmed)]
  expect network.is_settled()
}

test "a key can be stated and confirmed while the link is disabled" {
  var network = up_until(2s)
  network.set_enabled(a, false)
  for end in [a, b] { state_key(edit network, 3s, end, 2) }
  network.run_until(4s)
  expect network.keys(a) == [2] and network.keys(b) == [2]
  expect network.ends[a].link.state() == :disabled
}

test "stating the newest key is no change, and a key that's refused doesn't even let time pass" {
  var link = copy up_until(2s).ends[a].link
  due = link.next_tick()
  expect link.set_key(key(1), at(2s)) == []
  size = each(0, 31, 33)
  expect link.set_key(List.filled(size, u8(2)), at(1h)) fails :wrong_key_size(size)
  expect link.state() == :up and link.next_tick() == due and fingerprints(link) == ["72cd6e84"]
}

test "stating the newest key again lets time pass, so it reports silence from the deadline on" {
  var early = copy up_until(1s).ends[a].link, late = copy early
  expect early.set_key(key(1), at(1278ms - 1us)) == [] and early.state() == :up
  expect timed_diagnoses(late.set_key(key(1), at(1278ms))) == [(1278ms, :silence)]
  for link in [early, late] { expect fingerprints(link) == ["72cd6e84"] }
}

test "an unsigned end refuses any key" {
  var link = Link.new(1, rates_of(1s), at(0s))
  expect link.set_key(key(1), at(0s)) fails :unsigned_link
  expect fingerprints(link) == []
}

test "keys with the same fingerprint are still two keys" {
  [first, second] = twin_keys else never
  var ours = copy up_until(2s).ends[a].link, theirs = copy up_until(2s).ends[b].link
  _ = theirs.set_key(first, at(2s))
  for stated in [second, first, second] {
    expect ours.set_key(stated, at(2s)).map(change => change.diagnosis) == [:key_proposed]
  }

  for time in [2s, 2075ms, 2150ms] {
    expect helpers.carry(edit ours, edit theirs, time) == []
    expect helpers.carry(edit theirs, edit ours, time) == []
  }

  expect fingerprints(ours) == ["72cd6e84", "93613343", "93613343"]
}

test "an end that restarts with the old key, and states the new one, is heard at any stage" {
  var network = up_until(2s)
  stage = each(0..3)
  for end in [a, b].first_items(stage) { state_key(edit network, 3s, end, 2) }
  network.run_until(4s)
  network.restart(a, rates_of(100ms), key_value: 1)
  state_key(edit network, 4s, a, 2)
  expect network.comes_up_within(200ms)
}

// NOTES.md allows this, under "Keys".
test "a dead run's last packet can confirm a key that the new run doesn't have" {
  var network = halfway()
  network.restart(b, rates_of(100ms), key_value: 1)
  expect network.keys(a) == [1, 2]
  network.run_until(10s)
  expect network.keys(a) == [2] and network.ends[a].link.state() == :down

  state_key(edit network, 10s, b, 2)
  expect network.comes_up_within(200ms)
}

test "no packet, status, change or failure holds any four bytes of a key" {
  secrets = ["first", "second"].map(seed => sha256.sha256(seed))
  var link = Link.new_signed(1, rates_of(1s), at(0s), secrets[0], "a", "b")
  changes = link.set_key(secrets[1], at(0s))
  packet = helpers.send(edit link, 0s)
  var shown = changes.map(change => "{change.before} {change.after} {change.diagnosis}").join(" ")
  _ = link.receive(packet, at(0s)) catch problem { shown.add("{problem}") }
  _ = link.set_key(secrets[0][..31], at(0s)) catch problem { shown.add("{problem}") }
  for named in link.status().keys {
    removal = link.remove_key(named, at(0s)) catch problem {
      shown.add("{problem}")
      continue
    }

    for change in removal { shown.add("{change.after} {change.diagnosis}") }
  }

  for whole in secrets {
    for piece in whole.chunks(4) {
      expect not packet.contains(piece) and not shown.contains(codec.hex(piece))
      expect not shown.contains(piece.map(byte => "{byte}").join(", "))
    }
  }
}
