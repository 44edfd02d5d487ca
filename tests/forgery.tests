// A forger on the path knows the layout, the names, every packet, and every key but those that its
// target holds now. That includes keys which the target has dropped, and those that just the peer
// holds. Whatever it makes has to fail, or do just what the packet that it was made from does.
import heartbeats { Link }
import ./helpers { fingerprint, rates_of }
import ./layout { heartbeat_at, signature, signatures_at }
import ./network { Network, Weather }
import ./settings { FewKeys }
import ./sides { Side }

type History = List<(Side, FewKeys, u8)> where it.size <= 8

// A signature's position, where the newest key's is first.
type Place = Int where 0 <= it <= 3

type Tampering =
  | set_byte(u8, u8)
  | swap(Place, Place)
  | remove(Place)
  | repeat(Place)
  | sign(Place, FewKeys)

type Tamperings = List<Tampering> where 1 <= it.size <= 4

// A packet in parts: all that comes before its signatures, and those.
data Draft { head: List<u8>, signatures: List<List<u8>> }

fn Draft.new(packet: [u8]) -> Draft {
  signatures = packet[signatures_at..].chunks(layout.signature_size).map(each => copy each)
  Draft { head: copy packet[..signatures_at], signatures }
}

fn Draft.tamper(edit self, tampering: Tampering, target: Side, held: [u8]) {
  count = @signatures.size
  match tampering {
    :set_byte(position, value) => @head[Int(position) % @head.size] = value
    :swap(first, second) => @signatures.swap(first % count, second % count)
    :remove(place) => if count > 1 { _ = @signatures.remove(place % count) }
    :repeat(place) => @signatures.push(@signatures[place % count])
    :sign(place, value) => if not held.has(value) {
      @signatures[place % count] = copy signature(@bytes(), place % count, target, value)[..]
    }
  }

  if @signatures.size != count { @head[layout.key_count_at] = u8(@signatures.size) }
}

fn Draft.bytes(self) -> List<u8> { @head + @signatures.flat_map(each => copy each) }

fn can_remove(take link: Link, value: u8, now: MonotonicTime) -> Bool {
  _ = link.remove_key(fingerprint(value), now) catch _ { return false }
  true
}

fn expect_harmless(link: Link, forged: [u8], genuine: [u8], now: MonotonicTime) {
  var tried = copy link, truth = copy link
  changes = tried.receive(forged, now) catch _ { none }
  if changes is not none { expect changes == truth.receive(genuine, now) }
  expect tried.status() == truth.status() and tried.deadline() == truth.deadline()
  expect tried.next_tick() == truth.next_tick()
  expect tried.tick(now + 90ms, 0) == truth.tick(now + 90ms, 0)
  for value in u8(1)..=4 {
    expect can_remove(tried, value, now) == can_remove(truth, value, now)
  }
}

test "without a key that we hold, a packet can only be lost or passed on" (
  seed: u64,
  history: History,
  tamperings: Tamperings,
) {
  weather = Weather { latency: 20ms }
  var network = Network.new(seed, weather, rates_of(100ms), rates_of(100ms), is_signed: true)
  network.run(200ms)
  for (end, value, pause_ms) in history {
    expect network.set_key(end, value)
    network.run(0s)
    for target in 0..2 {
      genuine = network.last_packet(1 - target)
      var draft = Draft.new(genuine)
      for tampering in tamperings {
        draft.tamper(tampering, target, network.keys(target))
        expect_harmless(network.ends[target].link, draft.bytes(), genuine, network.now)
      }
    }

    network.run(1ms * Int(pause_ms))
  }
}

test "a key that we've dropped is no use to a forger, even while the peer still signs with it" {
  var network = Network.new(1, Weather {}, rates_of(100ms), rates_of(100ms), is_signed: true)
  for end in 0..2 {
    network.run(1s)
    expect network.set_key(end, 2)
  }

  var before = copy network.ends[0].link
  network.run(1ms)
  expect network.keys(0) == [2] and network.keys(1) == [1, 2]

  // It says that the peer is disabled, in a packet far ahead of the real ones.
  var draft = Draft.new(network.last_packet(1))
  draft.head[heartbeat_at + layout.state_at] = 3
  draft.head[heartbeat_at + layout.serial_at] = 1
  draft.tamper(:sign(1, 1), 0, [2])

  expect network.ends[0].link.receive(draft.bytes(), network.now) fails :bad_signature
  expect before.receive(draft.bytes(), network.now).last()?.diagnosis == :peer_disabled
}
