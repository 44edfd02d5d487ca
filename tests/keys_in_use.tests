// Which keys a live link refuses to remove. A key is named by the value of its bytes.
import heartbeats { Link, Rates }
import random
import ./helpers {
  at, carry, deliver, diagnoses, fingerprint, fingerprints, key, rates_of, send, twin_keys,
  with_bit_flipped,
}
import ./layout { echo_in, stamp_in }
import ./mesh { new_mesh }
import ./network { Network }
import ./pair { new_pair, remove_key, settle, state_key, up_until }
import ./sides { Side, a, b, names }

fn expect_no_alarm(edit network: Network) {
  network.run(5s)
  for end in network.ends {
    expect end.changes.all(change => change.after.state == :up) and end.refused == 0
  }
}

test "the key that a live link runs on is refused, wherever it is in the list" {
  var network = up_until(2s)
  for value in [u8(2), 3, 1].first_items(each(1..=3)) { state_key(edit network, 2s, a, value) }
  before = copy network.ends[a].link
  expect network.remove_key(a, 1) == :key_in_use
  expect network.ends[a].link == before
  expect_no_alarm(edit network)
}

test "a connecting end keeps its key too, since the peer may be up already" {
  var ours = Link.new_signed(1, rates_of(100ms), at(0s), key(1), "a", "b")
  var theirs = Link.new_signed(2, rates_of(100ms), at(0s), key(1), "b", "a")
  _ = ours.set_key(key(2), at(0s))
  expect carry(edit theirs, edit ours, 0s) == [:peer_heard]
  expect carry(edit ours, edit theirs, 0s) == [:both_ways_confirmed]
  expect ours.remove_key(fingerprint(1), at(0s)) fails :key_in_use
  expect diagnoses(ours.remove_key(fingerprint(2), at(0s))) == [:key_removed]

  // The link is down as of its deadline, even if nobody has ticked it.
  _ = ours.set_key(key(2), at(0s))
  expect ours.remove_key(fingerprint(1), at(300ms - 1us)) fails :key_in_use
  expect diagnoses(ours.remove_key(fingerprint(1), at(300ms))) == [:silence, :key_removed]
}

test "a disabled end may remove the key that the link ran on" {
  var network = up_until(2s)
  state_key(edit network, 2s, a, 2)
  network.set_enabled(a, false)
  remove_key(edit network, 3s, a, 1)
  network.set_enabled(a, true)
  expect not network.comes_up_within(1s)
  expect network.set_key(b, 2) and network.comes_up_within(200ms)
}

test "a key that the peer may have just confirmed is refused, once the packet for that has left" {
  var network = up_until(2s, latency: 10ms)
  state_key(edit network, 2s, b, 2)
  state_key(edit network, 3s, a, 2)
  expect network.remove_key(a, 2) is none

  state_key(edit network, 4s, a, 2)
  network.run(each(0ms, 10ms))
  if each(false, true) { expect network.set_key(a, 3) }
  expect network.remove_key(a, 2) == :key_in_use
  expect_no_alarm(edit network)
}

test "the old key may go once the peer has shown that it dropped it" {
  var network = up_until(2s)
  state_key(edit network, 2s, b, 2)
  state_key(edit network, 3s, a, 2)
  state_key(edit network, 3001ms, a, 3)
  expect network.keys(b) == [2] and network.remove_key(a, 1) == :key_in_use
  remove_key(edit network, 4s, a, 1)
  expect network.keys(a) == [2, 3] and network.remove_key(a, 2) == :key_in_use
  expect_no_alarm(edit network)
}

test "two owners can't each remove a different one of the two keys that they share" {
  var network = up_until(2s)
  for value in [u8(2), 3] { state_key(edit network, 2s, a, value) }
  for value in [u8(2), 4] { state_key(edit network, 2s, b, value) }
  remove_key(edit network, 3s, a, 2)
  expect network.remove_key(b, 1) == :key_in_use
  expect_no_alarm(edit network)
}

test "after a restart, the key in use is the one that the new run has" {
  var network = up_until(2s)
  for value in [u8(2), 3, 4] { state_key(edit network, 2s, a, value) }
  restarted = each(a, b)
  network.restart(restarted, rates_of(100ms), key_value: if restarted == a { 3 } else { 2 })
  if restarted == a {
    for value in [u8(1), 2, 4] { expect network.set_key(a, value) }
  }

  if each(false, true) { expect network.set_key(b, 5) }
  settle(edit network)
  common = network.keys(b)[0]
  for value in [u8(1), 2, 3, 4] { _ = network.remove_key(a, value) }
  expect network.keys(a) == [common]
  expect_no_alarm(edit network)
}

// NOTES.md allows this, under "Keys in use".
test "a key from before the exchange is kept until the peer's packets can't be hiding it" {
  var network = up_until(2s)
  state_key(edit network, 2s, a, 2)
  network.restart(b, rates_of(100ms))
  for value in [u8(3), 4] { expect network.set_key(b, value) }
  settle(edit network)
  expect network.remove_key(a, 2) == :key_in_use
  expect network.set_key(a, 5) and network.remove_key(a, 5) is none

  remove_key(edit network, 4s, b, 4)
  remove_key(edit network, 4001ms, a, 2)
  expect_no_alarm(edit network)
}

test "damage to a signature can't get a key in use removed" {
  var ours = Link.new_signed(1, rates_of(1s), at(0s), key(1), "a", "b")
  var theirs = Link.new_signed(2, rates_of(1s), at(0s), key(1), "b", "a")
  for value in [u8(2), 3] { _ = ours.set_key(key(value), at(0s)) }
  for value in [u8(2), 4].first_items(each(1, 2)) { _ = theirs.set_key(key(value), at(0s)) }

  // Key 1's signature is the first of the older ones.
  damaged = with_bit_flipped(send(edit theirs, 0s), layout.older_signatures_at * 8)
  expect deliver(edit ours, damaged, 0s) == [:peer_heard]
  expect ours.remove_key(fingerprint(1), at(0s)) fails :key_in_use
}

fn expect_runs_on_key_2(edit network: Network) {
  network.run_until(9s)
  settle(edit network)
  expect network.keys(b) == [2]
  expect network.remove_key(a, 2) == :key_in_use
  expect network.remove_key(a, 1) is none
  expect_no_alarm(edit network)
}

test "the key in use is the one that's shared, after removals during the exchange" {
  var network = new_pair(latency: 40ms)
  expect network.set_key(a, 2)
  remove_key(edit network, 10ms, a, 1)
  state_key(edit network, 20ms, a, 1)
  state_key(edit network, 45ms, b, 2)
  remove_key(edit network, 55ms, b, 1)
  network.run_until(1s)
  expect network.keys(a) == [2, 1]
  expect_runs_on_key_2(edit network)
}

test "the key in use is the one that's shared, after the peer's forced removal went unseen" {
  var network = new_pair(latency: 40ms)
  network.run_until(20ms)
  for value in [u8(2), 3] { expect network.set_key(a, value) }
  network.run_until(50ms)
  network.ends[b].is_cut = true
  expect network.set_key(b, 2)
  network.set_enabled(b, false)
  expect network.remove_key(b, 1) is none
  network.set_enabled(b, true)
  network.run(0s)
  network.ends[b].is_cut = false
  expect_runs_on_key_2(edit network)
}

test "a key that the peer came back on is in use, even if we stayed up and can't tell which" {
  var ours = Link.new_signed(1, rates_of(1s), at(0s), key(1), "a", "b")
  var theirs = Link.new_signed(2, rates_of(1s), at(0s), key(1), "b", "a")
  _ = carry(edit ours, edit theirs, 0s)
  _ = ours.set_key(key(2), at(0s))
  delayed = send(edit ours, 0s)
  expect carry(edit theirs, edit ours, 0s) == [:both_ways_confirmed]

  for value in [u8(2), 3, 4] { _ = theirs.set_key(key(value), at(0s)) }
  _ = theirs.disable(at(0s))
  _ = theirs.remove_key(fingerprint(1), at(0s))
  _ = theirs.enable(at(0s))
  expect deliver(edit theirs, delayed, 0s) == [:peer_heard]
  expect carry(edit theirs, edit ours, 0s) == []
  expect ours.remove_key(fingerprint(2), at(0s)) fails :key_in_use
}

test "after a forced removal, every key is in use until the peer has heard of it" {
  var ours = Link.new_signed(1, rates_of(1s), at(0s), key(1), "a", "b")
  var theirs = Link.new_signed(2, rates_of(1s), at(0s), key(1), "b", "a")
  _ = carry(edit ours, edit theirs, 0s)
  _ = theirs.set_key(key(2), at(0s))

  // We come up on key 2, while the peer still counts on key 1.
  _ = ours.set_key(key(2), at(0s))
  _ = ours.remove_key(fingerprint(1), at(0s))
  expect carry(edit theirs, edit ours, 0s) == [:both_ways_confirmed]
  _ = theirs.remove_key(fingerprint(2), at(0s))
  for value in [u8(1), 3] { _ = ours.set_key(key(value), at(0s)) }
  expect ours.remove_key(fingerprint(each(1, 2, 3)), at(0s)) fails :key_in_use

  // Its echo shows which key it has, unless there are too many signatures to trust.
  is_clear = each(false, true)
  if not is_clear {
    for value in [u8(4), 5] { _ = theirs.set_key(key(value), at(0s)) }
  }

  expect carry(edit ours, edit theirs, 0s) == [:both_ways_confirmed]
  expect carry(edit theirs, edit ours, 0s) == []
  expect ours.remove_key(fingerprint(1), at(0s)) fails :key_in_use
  if is_clear {
    expect diagnoses(ours.remove_key(fingerprint(2), at(0s))) == [:key_removed]
  }
}

test "if the newer of two keys with one fingerprint is in use, the older isn't removed instead" {
  [x, y] = twin_keys else never
  var mesh = new_mesh()
  for side, edit run in mesh.runs {
    run.link =
      Link.new_signed(u64(side + 1), rates_of(100ms), at(0s), y, names[side], names[1 - side])
  }

  mesh.run_until(1s)
  for stated in [x, y] { _ = mesh.runs[a].link.set_key(stated, mesh.now) }
  _ = mesh.runs[b].link.set_key(key(2), mesh.now)
  mesh.run_until(2s)

  edit link = mesh.runs[a].link
  expect link.remove_key(link.status().keys[0], at(2s)) fails :key_in_use
  expect fingerprints(link) == ["93613343", "93613343"]
  mesh.run_until(10s)
  for end in [a, b] {
    expect mesh.reports(end) == [(1ms, :peer_heard), (2ms, :both_ways_confirmed)]
  }
}

// README.md lists this as a limit.
test "forcing out a key that the peer is about to confirm leaves none in common" {
  var network = up_until(1s, latency: 40ms)
  state_key(edit network, 1s, a, 2)
  state_key(edit network, 2s, b, 2)
  network.run_until(2010ms)
  expect network.remove_key(b, 2) == :key_in_use
  network.set_enabled(b, false)
  expect network.remove_key(b, 2) is none
  network.set_enabled(b, true)

  network.run_until(5s)
  expect network.reports(a) == [(1s, :key_proposed), (2040ms, :key_confirmed), (2340ms, :silence)]
  expect network.ends.all(end => end.link.state() == :down)
  expect network.keys(a) == [2] and network.keys(b) == [1]

  state_key(edit network, 5s, b, 2)
  network.run_until(6s)
  expect network.reports(a).last() == (5045ms, :both_ways_confirmed)
  expect network.reports(b).last() == (5080ms, :both_ways_confirmed)
  expect network.keys(a) == [2] and network.keys(b) == [2]
}

// The rest of this file asks whether the keys that two ends refuse to remove are enough to keep
// their link up. It knows nothing of how they're chosen. Its histories are short and crowded, so
// that many changes of key fall inside one exchange, and there are many of them, since few go wrong
// in any one way.

// No history is long enough for an end to time out.
const patient = Rates { send_interval: 1s, receive_interval: 1s, misses: 255 }

// Only a tick moves an end's clock. Every other call counts as being at that tick's time.
const now = at(0s)

data End {
  link: Link,

  // What all of its runs have sent, and how many of those the peer has got past.
  packets: List<List<u8>> = [],
  carried: Int = 0,

  // How many had been sent when it last restarted, or removed a key while down or disabled.
  outdated: Int = 0,
}

type Act = send | receive | state_key | remove_key | force_out | disable | enable | restart

// Each history draws from its own few keys, and from its own selection of these.
const acts: List<Act> = [:send, :receive, :state_key, :remove_key, :send, :receive]

fn new_link(side: Side, key_count: Int, edit rng: random.Rng) -> Link {
  value = u8(rng.below(key_count))
  Link.new_signed(rng.next(), patient, now, key(value), names[side], names[1 - side])
}

fn is_live(link: Link) -> Bool { link.state() is :connecting | :up }

fn next_packet(edit link: Link) -> List<u8> { link.tick(link.next_tick(), 0).packet else never }

fn perform(edit ends: List<End>, side: Side, act: Act, key_count: Int, edit rng: random.Rng) {
  if act == :receive {
    // It's usually the next packet, but may be a late copy or come after some that were lost.
    edit peer = ends[1 - side]
    place = if rng.chance(0.3) { rng.below(peer.carried + 3) } else { peer.carried }
    packet = copy peer.packets.get(place) else return
    peer.carried = max(peer.carried, place + 1)
    _ = ends[side].link.receive(packet, now) catch :bad_signature { [] }
    return
  }

  // Whatever the peer is sent next, it may never learn that this end was down.
  if act == :force_out {
    for step in [Act.disable, :remove_key, :enable] {
      perform(edit ends, side, step, key_count, edit rng)
    }

    return
  }

  edit ours = ends[side]
  match act {
    :send => ours.packets.push(next_packet(edit ours.link))
    :state_key => _ = ours.link.set_key(key(u8(rng.below(key_count))), now)
    :remove_key => {
      named = copy rng.choice(ours.link.status().keys) else never
      _ = ours.link.remove_key(named, now) catch _ { return }
      if not is_live(ours.link) { ours.outdated = ours.packets.size }
    }
    :disable => _ = ours.link.disable(now)
    :enable => _ = ours.link.enable(now)
    :restart => {
      ours.link = new_link(side, key_count, edit rng)
      ours.outdated = ours.packets.size
    }
    :receive | :force_out => never
  }
}

// An end can't allow for a restart or a forced removal that it has yet to hear of.
fn is_up_to_date(take link: Link, peer: End) -> Bool {
  echo = copy echo_in(next_packet(edit link))
  peer.packets[peer.outdated..].any(packet => stamp_in(packet) == echo)
}

// What's left once an owner has removed all that it may.
fn keys_left(take link: Link) -> List<heartbeats.Fingerprint> {
  for named in link.status().keys {
    _ = link.remove_key(named, now) catch _ { [] }
  }

  link.status().keys
}

fn expect_safe_history(edit rng: random.Rng) {
  key_count = 2 + rng.below(3)
  choices = acts + [Act.force_out, :disable, :enable, :restart].first_items(rng.below(5))
  var ends = [0, 1].map(side => End { link: new_link(side, key_count, edit rng) })
  var has_restarted = false
  for _ in 0..120 {
    act = copy rng.choice(choices) else never
    perform(edit ends, rng.below(2), act, key_count, edit rng)
    has_restarted = has_restarted or act == :restart

    // A new run that's only connecting may be going by a packet that was meant for the old one.
    is_healthy = [0, 1].all(side => {
      link = ends[side].link
      (if has_restarted { link.state() == :up } else { is_live(link) })
        and is_up_to_date(link, ends[1 - side])
    })

    if is_healthy {
      theirs = keys_left(ends[1].link)
      expect keys_left(ends[0].link).any(named => theirs.has(named))
    }
  }
}

test "however a link came up, its owners can't remove their way to having no key in common" (
  seed: u64,
) {
  var rng = random.new(seed)
  for _ in 0..50 { expect_safe_history(edit rng) }
}
