// Removing one key. A key is named by the value of its bytes.
import heartbeats { Link }
import ./helpers { at, diagnoses, fingerprint, fingerprints, key, rates_of, send }
import ./layout { echo_in, signature_count, stamp_in }
import ./network { Network, Weather }
import ./pair { new_pair, remove_key, settle, state_key, up_until }
import ./sides { a, b }

test "a removal is reported and is news, and the key that's left needs no confirmation" {
  var network = up_until(2s)
  state_key(edit network, 2s, a, 3)
  expect fingerprints(network.ends[a].link) == ["72cd6e84", "648aa5c5"]
  remove_key(edit network, 3s, a, 3)
  expect fingerprints(network.ends[a].link) == ["72cd6e84"]
  network.run_until(3100ms)
  expect network.send_times(a, 3s) == [3s, 3075ms]
  expect network.sent_since(a, 3s).all(packet => signature_count(packet.bytes) == 1)

  network.run_until(10s)
  expect network.reports(a) == [(2s, :key_proposed), (3s, :key_removed)]
  expect network.reports(b) == []
}

test "a key that was removed gets no packet accepted, until it's stated again" {
  var other = Link.new_signed(9, rates_of(100ms), at(0s), key(3), "b", "a")
  packet = send(edit other, 0s)
  var network = up_until(2s)
  state_key(edit network, 2s, a, 3)
  network.run_until(2500ms)
  expect (copy network.ends[a].link).receive(packet, at(2500ms)) == []

  remove_key(edit network, 3s, a, 3)
  expect network.ends[a].link.receive(packet, at(3s)) fails :bad_signature
  state_key(edit network, 3s, a, 3)
  expect network.ends[a].link.receive(packet, at(3s)) == []
}

test "removing a mistyped key makes room for the right one" {
  var network = up_until(2s)
  state_key(edit network, 2s, b, 2)
  for value in [u8(3), 4, 5] { state_key(edit network, 3s, a, value) }
  expect not network.set_key(a, 2)
  remove_key(edit network, 4s, a, 4)
  expect fingerprints(network.ends[a].link) == ["72cd6e84", "648aa5c5", "f849d673"]

  state_key(edit network, 5s, a, 2)
  network.run_until(6s)
  expect network.reports(b) == [(2s, :key_proposed), (5001ms, :key_confirmed)]
  expect network.reports(a)[3..]
    == [(4s, :key_removed), (5s, :key_proposed), (5076ms, :key_confirmed)]
  expect network.keys(a) == [2] and network.keys(b) == [2]
}

test "when the newest key goes, the one before it is confirmed as if it had just been stated" {
  var network = up_until(2s)
  state_key(edit network, 2s, a, 2)
  state_key(edit network, 3s, a, 3)
  state_key(edit network, 4s, b, 2)
  remove_key(edit network, 5s, a, 3)
  network.run_until(6s)
  expect network.reports(b) == [(4s, :key_proposed), (5001ms, :key_confirmed)]
  expect network.reports(a)[2..] == [(5s, :key_removed), (5051ms, :key_confirmed)]
  expect network.keys(a) == [2] and network.keys(b) == [2]
}

test "removing an older key doesn't put off the newest's confirmation" {
  var network = up_until(2s, latency: 10ms)
  for value in [u8(3), 2] { state_key(edit network, 2s, a, value) }
  state_key(edit network, 3s, b, 2)
  remove_key(edit network, 3005ms, a, 3)
  network.run_until(4s)
  expect network.reports(a)[2..] == [(3005ms, :key_removed), (3010ms, :key_confirmed)]
}

test "a key can be removed while the link is down" {
  weather = Weather { loss: 1.0, has_jitter: false }
  var network = Network.new(1, weather, rates_of(100ms), rates_of(100ms), is_signed: true)
  for value in [u8(2), 3] { state_key(edit network, 2s, a, value) }
  remove_key(edit network, 3s, a, 2)
  expect network.reports(a)[2..] == [(3s, :key_removed)]
  expect network.ends[a].link.state() == :down
  expect fingerprints(network.ends[a].link) == ["72cd6e84", "648aa5c5"]
}

test "a removal that can't be made gives its reason, and doesn't even let time pass" {
  now = at(each(2s, 1h))
  signed = copy up_until(2s).ends[a].link
  var link = copy signed
  expect link.remove_key(fingerprint(1), now) fails :only_key
  expect link.remove_key(fingerprint(2), now) fails :key_not_held
  expect link == signed

  unsigned = helpers.up_ends().a
  link = copy unsigned
  expect link.remove_key(fingerprint(each(1, 2)), now) fails :unsigned_link
  expect link == unsigned
}

test "a removal at the deadline reports the silence first" {
  var link = copy up_until(2s).ends[a].link
  _ = link.set_key(key(2), at(2s))
  changes = link.remove_key(fingerprint(2), link.deadline() else never)
  expect diagnoses(changes) == [:silence, :key_removed]
}

test "of two keys with the same fingerprint, the newer is removed" {
  [older, newer] = [u32(50_323), 54_260].map(n => concat([[u8(0); 28], n.be_bytes()])) else never
  var link = Link.new_signed(1, rates_of(1s), at(0s), older, "a", "b")
  _ = link.set_key(newer, at(0s))
  _ = link.set_key(key(1), at(0s))
  expect diagnoses(link.remove_key(link.status().keys[0], at(0s))) == [:key_removed]
  expect fingerprints(link) == ["93613343", "72cd6e84"]

  var with_older = Link.new_signed(2, rates_of(1s), at(0s), older, "b", "a")
  var with_newer = Link.new_signed(3, rates_of(1s), at(0s), newer, "b", "a")
  expect link.receive(send(edit with_newer, 0s), at(0s)) fails :bad_signature
  expect helpers.carry(edit with_older, edit link, 0s) == [:peer_heard]
}

fn expect_no_alarm(edit network: Network) {
  network.run(5s)
  for end in network.ends {
    expect end.changes.all(change => change.after.state == :up) and end.refused == 0
  }
}

test "the key that a live link runs on is refused, wherever it is in the list" {
  var network = up_until(2s)
  for value in [u8(2), 3, 1].first_items(each(1..=3)) { state_key(edit network, 2s, a, value) }
  before = copy network.ends[a].link
  expect network.remove_key(a, 1) == :key_in_use
  expect network.ends[a].link == before
  expect_no_alarm(edit network)
}

test "a connecting end keeps its key too, since the peer may be up already" {
  var ours = Link.new_signed(1, rates_of(100ms), at(0s), key(1), "a", "b")
  var theirs = Link.new_signed(2, rates_of(100ms), at(0s), key(1), "b", "a")
  _ = ours.set_key(key(2), at(0s))
  expect helpers.carry(edit theirs, edit ours, 0s) == [:peer_heard]
  expect helpers.carry(edit ours, edit theirs, 0s) == [:both_ways_confirmed]
  expect ours.remove_key(fingerprint(1), at(0s)) fails :key_in_use
  expect diagnoses(ours.remove_key(fingerprint(2), at(0s))) == [:key_removed]

  // The link is down as of its deadline, even if nobody has ticked it.
  _ = ours.set_key(key(2), at(0s))
  expect ours.remove_key(fingerprint(1), at(300ms - 1us)) fails :key_in_use
  expect diagnoses(ours.remove_key(fingerprint(1), at(300ms))) == [:silence, :key_removed]
}

test "a disabled end may remove the key that the link ran on" {
  var network = up_until(2s)
  state_key(edit network, 2s, a, 2)
  network.set_enabled(a, false)
  remove_key(edit network, 3s, a, 1)
  network.set_enabled(a, true)
  expect not network.comes_up_within(1s)
  expect network.set_key(b, 2) and network.comes_up_within(200ms)
}

test "a key that the peer may have just confirmed is refused, once the packet for that has left" {
  var network = up_until(2s, latency: 10ms)
  state_key(edit network, 2s, b, 2)
  state_key(edit network, 3s, a, 2)
  expect network.remove_key(a, 2) is none

  state_key(edit network, 4s, a, 2)
  network.run(each(0ms, 10ms))
  if each(false, true) { expect network.set_key(a, 3) }
  expect network.remove_key(a, 2) == :key_in_use
  expect_no_alarm(edit network)
}

test "the old key may go once the peer has shown that it dropped it" {
  var network = up_until(2s)
  state_key(edit network, 2s, b, 2)
  state_key(edit network, 3s, a, 2)
  state_key(edit network, 3001ms, a, 3)
  expect network.keys(b) == [2] and network.remove_key(a, 1) == :key_in_use
  remove_key(edit network, 4s, a, 1)
  expect network.keys(a) == [2, 3] and network.remove_key(a, 2) == :key_in_use
  expect_no_alarm(edit network)
}

test "two owners can't each remove a different one of the two keys that they share" {
  var network = up_until(2s)
  for value in [u8(2), 3] { state_key(edit network, 2s, a, value) }
  for value in [u8(2), 4] { state_key(edit network, 2s, b, value) }
  remove_key(edit network, 3s, a, 2)
  expect network.remove_key(b, 1) == :key_in_use
  expect_no_alarm(edit network)
}

test "after a restart, the key in use is the one that the new run has" {
  var network = up_until(2s)
  for value in [u8(2), 3, 4] { state_key(edit network, 2s, a, value) }
  restarted = each(a, b)
  network.restart(restarted, rates_of(100ms), key_value: if restarted == a { 3 } else { 2 })
  if restarted == a {
    for value in [u8(1), 2, 4] { expect network.set_key(a, value) }
  }

  if each(false, true) { expect network.set_key(b, 5) }
  settle(edit network)
  common = network.keys(b)[0]
  for value in [u8(1), 2, 3, 4] { _ = network.remove_key(a, value) }
  expect network.keys(a) == [common]
  expect_no_alarm(edit network)
}

// The owner has decided that this may happen (NOTES.md).
test "a key from before the exchange is kept until the peer's packets can't be hiding it" {
  var network = up_until(2s)
  state_key(edit network, 2s, a, 2)
  network.restart(b, rates_of(100ms))
  for value in [u8(3), 4] { expect network.set_key(b, value) }
  settle(edit network)
  expect network.remove_key(a, 2) == :key_in_use
  expect network.set_key(a, 5) and network.remove_key(a, 5) is none

  remove_key(edit network, 4s, b, 4)
  remove_key(edit network, 4001ms, a, 2)
  expect_no_alarm(edit network)
}

test "damage to a signature can't get a key in use removed" {
  var ours = Link.new_signed(1, rates_of(1s), at(0s), key(1), "a", "b")
  var theirs = Link.new_signed(2, rates_of(1s), at(0s), key(1), "b", "a")
  for value in [u8(2), 3] { _ = ours.set_key(key(value), at(0s)) }
  for value in [u8(2), 4].first_items(each(1, 2)) { _ = theirs.set_key(key(value), at(0s)) }

  // Key 1's signature is the first of the older ones.
  damaged = helpers.with_bit_flipped(send(edit theirs, 0s), layout.older_signatures_at * 8)
  expect helpers.deliver(edit ours, damaged, 0s) == [:peer_heard]
  expect ours.remove_key(fingerprint(1), at(0s)) fails :key_in_use
}

fn expect_runs_on_key_2(edit network: Network) {
  network.run_until(9s)
  settle(edit network)
  expect network.keys(b) == [2]
  expect network.remove_key(a, 2) == :key_in_use
  expect network.remove_key(a, 1) is none
  expect_no_alarm(edit network)
}

test "the key in use is the one that's shared, after removals during the exchange" {
  var network = new_pair(latency: 40ms)
  expect network.set_key(a, 2)
  remove_key(edit network, 10ms, a, 1)
  state_key(edit network, 20ms, a, 1)
  state_key(edit network, 45ms, b, 2)
  remove_key(edit network, 55ms, b, 1)
  network.run_until(1s)
  expect network.keys(a) == [2, 1]
  expect_runs_on_key_2(edit network)
}

test "the key in use is the one that's shared, after the peer's forced removal went unseen" {
  var network = new_pair(latency: 40ms)
  network.run_until(20ms)
  for value in [u8(2), 3] { expect network.set_key(a, value) }
  network.run_until(50ms)
  network.ends[b].is_cut = true
  expect network.set_key(b, 2)
  network.set_enabled(b, false)
  expect network.remove_key(b, 1) is none
  network.set_enabled(b, true)
  network.run(0s)
  network.ends[b].is_cut = false
  expect_runs_on_key_2(edit network)
}

test "a forced removal lets no duplicate in, even if the last packet could have been forged" {
  var network = up_until(2s)
  state_key(edit network, 2s, b, 2)
  network.run_until(3s)
  if each(false, true) { expect network.set_key(b, 3) }
  network.run_until(3010ms)

  edit link = network.ends[a].link
  _ = link.set_key(key(2), at(3010ms))
  _ = link.disable(at(3010ms))
  _ = link.remove_key(fingerprint(1), at(3010ms))
  _ = link.enable(at(3010ms))
  _ = send(edit link, 3010ms)
  for packet in network.departures {
    expect (link.receive(packet.bytes, at(3010ms)) catch :bad_signature { [] }) == []
  }

  expect echo_in(send(edit link, 4s)) == stamp_in(network.last_packet(b))
}

test "a forced removal is repeated at gaps that grow, until they reach a slow peer's own" {
  var network = up_until(2s, b_interval: 1s)
  network.set_enabled(a, false)
  expect network.set_key(a, 2) and network.remove_key(a, 1) is none
  network.run_until(5s)
  expect network.send_times(a, 2s).map(time => (time - 2s).ms())
    == [0, 75, 150, 262, 459, 803, 1406, 2156, 2906]
}

test "a removal makes an end forget the peer's former run only if that could be a forgery" {
  var network = up_until(2s)
  recording = copy network.departures.first_where(packet => packet.end == b)?.bytes else never
  network.restart(b, rates_of(100ms))
  settle(edit network)
  for edit end in network.ends { end.is_cut = true }
  network.run_until(4s)

  removed = u8(each(1, 2))
  expect network.set_key(a, 2) and network.remove_key(a, removed) is none
  expect network.set_key(a, 1)
  expect diagnoses(network.ends[a].link.receive(recording, at(4s)))
    == if removed == 1 { [:peer_heard] } else { [] }
}

test "a key that the peer came back on is in use, even if we stayed up and can't tell which" {
  var ours = Link.new_signed(1, rates_of(1s), at(0s), key(1), "a", "b")
  var theirs = Link.new_signed(2, rates_of(1s), at(0s), key(1), "b", "a")
  _ = helpers.carry(edit ours, edit theirs, 0s)
  _ = ours.set_key(key(2), at(0s))
  delayed = send(edit ours, 0s)
  expect helpers.carry(edit theirs, edit ours, 0s) == [:both_ways_confirmed]

  for value in [u8(2), 3, 4] { _ = theirs.set_key(key(value), at(0s)) }
  _ = theirs.disable(at(0s))
  _ = theirs.remove_key(fingerprint(1), at(0s))
  _ = theirs.enable(at(0s))
  expect helpers.deliver(edit theirs, delayed, 0s) == [:peer_heard]
  expect helpers.carry(edit theirs, edit ours, 0s) == []
  expect ours.remove_key(fingerprint(2), at(0s)) fails :key_in_use
}

test "after a forced removal, every key is in use until the peer has heard of it" {
  var ours = Link.new_signed(1, rates_of(1s), at(0s), key(1), "a", "b")
  var theirs = Link.new_signed(2, rates_of(1s), at(0s), key(1), "b", "a")
  _ = helpers.carry(edit ours, edit theirs, 0s)
  _ = theirs.set_key(key(2), at(0s))

  // We come up on key 2, while the peer still counts on key 1.
  _ = ours.set_key(key(2), at(0s))
  _ = ours.remove_key(fingerprint(1), at(0s))
  expect helpers.carry(edit theirs, edit ours, 0s) == [:both_ways_confirmed]
  _ = theirs.remove_key(fingerprint(2), at(0s))
  for value in [u8(1), 3] { _ = ours.set_key(key(value), at(0s)) }
  expect ours.remove_key(fingerprint(each(1, 2, 3)), at(0s)) fails :key_in_use

  // Its echo shows which key it has, unless there are too many signatures to trust.
  is_clear = each(false, true)
  if not is_clear {
    for value in [u8(4), 5] { _ = theirs.set_key(key(value), at(0s)) }
  }

  expect helpers.carry(edit ours, edit theirs, 0s) == [:both_ways_confirmed]
  expect helpers.carry(edit theirs, edit ours, 0s) == []
  expect ours.remove_key(fingerprint(1), at(0s)) fails :key_in_use
  if is_clear {
    expect diagnoses(ours.remove_key(fingerprint(2), at(0s))) == [:key_removed]
  }
}
