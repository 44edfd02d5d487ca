// A signed link only takes what its peer signed for it.
import heartbeats { Link }
import ./helpers { at, deliver, fingerprints, key, rates_of, send, with_bit_flipped }
import ./layout { heartbeat_in }
import ./pair { new_pair, up_until }
import ./sides { a, b }

fn signed(id: u64, name: Str, peer_name: Str, key_value: u8 = 1) -> Link {
  Link.new_signed(id, rates_of(100ms), at(0s), key(key_value), name, peer_name)
}

fn first_packet(take link: Link) -> List<u8> { send(edit link, 0s) }

test "signed ends come up as soon as unsigned ones, and list their key" {
  is_signed = each(false, true)
  var network = new_pair(is_signed: is_signed)
  network.run_until(2s)
  for end in [a, b] {
    expect network.reports(end) == [(1ms, :peer_heard), (2ms, :both_ways_confirmed)]
    expect fingerprints(network.ends[end].link) == if is_signed { ["72cd6e84"] } else { [] }
  }
}

test "damaged, unsigned and wrongly signed packets fail, and change nothing" {
  network = up_until(2s)
  before = network.ends[a].link
  var link = copy before
  packet = network.last_packet(b)
  for bit in 0..packet.size * 8 {
    expect link.receive(with_bit_flipped(packet, bit), at(2s)) fails _
  }

  expect link.receive(packet[..packet.size - 1], at(2s)) fails :bad_signature
  expect link.receive(concat([packet, [0]]), at(2s)) fails :bad_signature
  expect link.receive(first_packet(Link.new(9, rates_of(100ms), at(0s))), at(2s)) fails :unsigned
  expect link.receive(first_packet(signed(9, "b", "a", 2)), at(2s)) fails :bad_signature

  // A failure doesn't even let time pass.
  expect link.receive(heartbeat_in(packet), at(1h)) fails :unsigned
  expect link.status() == before.status()
  expect link.deadline() == before.deadline() and link.next_tick() == before.next_tick()
}

test "a signature is only good from the named sender to the named receiver" {
  var link = signed(1, "ab", "c")
  for (sender, receiver) in [("d", "ab"), ("c", "d"), ("ca", "b"), ("ab", "c")] {
    expect link.receive(first_packet(signed(2, sender, receiver)), at(0s)) fails :bad_signature
    expect link.state() == :down
  }

  expect deliver(edit link, first_packet(signed(2, "c", "ab")), 0s) == [:peer_heard]
}

test "an unsigned end refuses a signed packet as garbage, even if it's cut to size" {
  var link = Link.new(1, rates_of(100ms), at(0s))
  packet = first_packet(signed(2, "b", "a"))
  expect link.receive(packet, at(0s)) fails :wrong_size(86)
  expect link.receive(packet[..52], at(0s)) fails :unknown_version(2)
}

test "a key of the wrong size is refused" {
  size = each(0, 1, 31, 33, 64)
  bytes = List.filled(size, u8(1))
  expect Link.new_signed(1, rates_of(1s), at(0s), bytes, "a", "b") fails :wrong_key_size(size)
}

test "names that are empty, too long or the same are refused" {
  size = each(0, 256)
  expect signed(1, "x".repeat(size), "b") fails :wrong_name_size(size)
  expect signed(1, "a", "x".repeat(size)) fails :wrong_name_size(size)
  expect signed(1, "a", "a") fails :same_names
}

test "the longest names work, and count to their last byte" {
  [ours, theirs, other] = ["a", "b", "c"].map(last => "x".repeat(254) + last) else never
  var link = signed(1, ours, theirs)
  expect link.receive(first_packet(signed(2, other, ours)), at(0s)) fails :bad_signature
  expect deliver(edit link, first_packet(signed(2, theirs, ours)), 0s) == [:peer_heard]
}
