// Removing one key. A key is named by the value of its bytes. keys_in_use.tests has the removals
// that a live link refuses, and leak.tests has what an end doubts afterward.
import heartbeats { Link }
import ./helpers { at, diagnoses, fingerprint, fingerprints, key, rates_of, send, twin_keys }
import ./layout { signature_count }
import ./network { Network, Weather }
import ./pair { remove_key, state_key, up_until }
import ./sides { a, b }

test "a removal is reported and is news, and the key that's left needs no confirmation" {
  var network = up_until(2s)
  state_key(edit network, 2s, a, 3)
  expect fingerprints(network.ends[a].link) == ["72cd6e84", "648aa5c5"]
  remove_key(edit network, 3s, a, 3)
  expect fingerprints(network.ends[a].link) == ["72cd6e84"]
  network.run_until(3100ms)
  expect network.send_times(a, 3s) == [3s, 3075ms]
  expect network.sent_since(a, 3s).all(packet => signature_count(packet.bytes) == 1)

  network.run_until(10s)
  expect network.reports(a) == [(2s, :key_proposed), (3s, :key_removed)]
  expect network.reports(b) == []
}

test "a key that was removed gets no packet accepted, until it's stated again" {
  var other = Link.new_signed(9, rates_of(100ms), at(0s), key(3), "b", "a")
  packet = send(edit other, 0s)
  var network = up_until(2s)
  state_key(edit network, 2s, a, 3)
  network.run_until(2500ms)
  expect (copy network.ends[a].link).receive(packet, at(2500ms)) == []

  remove_key(edit network, 3s, a, 3)
  expect network.ends[a].link.receive(packet, at(3s)) fails :bad_signature
  state_key(edit network, 3s, a, 3)
  expect network.ends[a].link.receive(packet, at(3s)) == []
}

test "removing a mistyped key makes room for the right one" {
  var network = up_until(2s)
  state_key(edit network, 2s, b, 2)
  for value in [u8(3), 4, 5] { state_key(edit network, 3s, a, value) }
  expect not network.set_key(a, 2)
  remove_key(edit network, 4s, a, 4)
  expect fingerprints(network.ends[a].link) == ["72cd6e84", "648aa5c5", "f849d673"]

  state_key(edit network, 5s, a, 2)
  network.run_until(6s)
  expect network.reports(b) == [(2s, :key_proposed), (5001ms, :key_confirmed)]
  expect network.reports(a)[3..]
    == [(4s, :key_removed), (5s, :key_proposed), (5076ms, :key_confirmed)]
  expect network.keys(a) == [2] and network.keys(b) == [2]
}

test "when the newest key goes, the one before it is confirmed as if it had just been stated" {
  var network = up_until(2s)
  state_key(edit network, 2s, a, 2)
  state_key(edit network, 3s, a, 3)
  state_key(edit network, 4s, b, 2)
  remove_key(edit network, 5s, a, 3)
  network.run_until(6s)
  expect network.reports(b) == [(4s, :key_proposed), (5001ms, :key_confirmed)]
  expect network.reports(a)[2..] == [(5s, :key_removed), (5051ms, :key_confirmed)]
  expect network.keys(a) == [2] and network.keys(b) == [2]
}

test "removing an older key doesn't put off the newest's confirmation" {
  var network = up_until(2s, latency: 10ms)
  for value in [u8(3), 2] { state_key(edit network, 2s, a, value) }
  state_key(edit network, 3s, b, 2)
  remove_key(edit network, 3005ms, a, 3)
  network.run_until(4s)
  expect network.reports(a)[2..] == [(3005ms, :key_removed), (3010ms, :key_confirmed)]
}

test "a key can be removed while the link is down" {
  weather = Weather { loss: 1.0, has_jitter: false }
  var network = Network.new(1, weather, rates_of(100ms), rates_of(100ms), is_signed: true)
  for value in [u8(2), 3] { state_key(edit network, 2s, a, value) }
  remove_key(edit network, 3s, a, 2)
  expect network.reports(a)[2..] == [(3s, :key_removed)]
  expect network.ends[a].link.state() == :down
  expect fingerprints(network.ends[a].link) == ["72cd6e84", "648aa5c5"]
}

test "a removal that can't be made gives its reason, and doesn't even let time pass" {
  now = at(each(2s, 1h))
  signed = copy up_until(2s).ends[a].link
  var link = copy signed
  expect link.remove_key(fingerprint(1), now) fails :only_key
  expect link.remove_key(fingerprint(2), now) fails :key_not_held
  expect link == signed

  unsigned = helpers.up_ends().a
  link = copy unsigned
  expect link.remove_key(fingerprint(each(1, 2)), now) fails :unsigned_link
  expect link == unsigned
}

test "a removal at the deadline reports the silence first" {
  var link = copy up_until(2s).ends[a].link
  _ = link.set_key(key(2), at(2s))
  changes = link.remove_key(fingerprint(2), link.deadline() else never)
  expect diagnoses(changes) == [:silence, :key_removed]
}

test "of two keys with the same fingerprint, the newer is removed" {
  [older, newer] = twin_keys else never
  var link = Link.new_signed(1, rates_of(1s), at(0s), older, "a", "b")
  _ = link.set_key(newer, at(0s))
  _ = link.set_key(key(1), at(0s))
  expect diagnoses(link.remove_key(link.status().keys[0], at(0s))) == [:key_removed]
  expect fingerprints(link) == ["93613343", "72cd6e84"]

  var with_older = Link.new_signed(2, rates_of(1s), at(0s), older, "b", "a")
  var with_newer = Link.new_signed(3, rates_of(1s), at(0s), newer, "b", "a")
  expect link.receive(send(edit with_newer, 0s), at(0s)) fails :bad_signature
  expect helpers.carry(edit with_older, edit link, 0s) == [:peer_heard]
}
