import fake_net
import system { FakeDisk, FakeEnv, FakeStdout }

fn disk_with_keys() -> FakeDisk {
  var disk = FakeDisk.new()
  disk.files["first.key"] = List.filled(32, u8(1))
  disk.files["second.key"] = List.filled(32, u8(2))
  disk.files["short.key"] = List.filled(31, u8(1))
  disk
}

with Fs, Disk, FileInfo, FileControl = disk_with_keys()

fn printed_by(options: Options) -> List<Text> {
  var stdout = FakeStdout.new()
  with Console = edit stdout { run(options) }
  stdout.out.utf8_lossy().lines().map(line => "{line}")
}

test "two ends come up and slow down, and one notices when the other stops" with fake_net {
  first = Options { port: 4001, peer: 4002, then: none, duration: 10s }
  second = Options { port: 4002, peer: 4001, then: 500ms, duration: 3s }
  printed = tasks.map([first, second], options => {
    if options.port == second.port { _ = tasks.sleep(10ms) }
    printed_by(options)
  })

  expect printed[0] == [
    "connecting (sending every 100ms, waiting 300ms): we hear the peer, but it hasn't shown that it hears us",
    "up (sending every 500ms, waiting 1.5s): traffic flows both ways",
    "down (sending every 500ms, waiting 1.5s): nothing was heard in time, so the peer is dead or the path from it is broken",
  ]

  expect printed[1] == [
    "up (sending every 100ms, waiting 300ms): traffic flows both ways",
    "up (sending every 100ms, waiting 1.5s): we stated new rates",
    "up (sending every 500ms, waiting 1.5s): the peer confirmed our new rates",
  ]
}

test "an end at another port isn't taken for the peer" with fake_net {
  ours = Options { port: 4001, peer: 4002, then: none, duration: 1s }
  stranger = Options { port: 4003, peer: 4001, then: none, duration: 1s }
  expect tasks.map([ours, stranger], options => printed_by(options))[0] == []
}

// What the end at port 4001 prints, if it's sent an hourly run's first packet from here.
fn printed_after_packet_from(address: Text, port: net.Port) -> List<Text> {
  var stranger = Link.new(7, rates_of(1h), Clock.monotonic())
  packet = stranger.tick(Clock.monotonic(), 0).packet else never
  tasks.map([true, false], is_ours => {
    if is_ours {
      return printed_by(Options { port: 4001, peer: 4002, then: none, duration: 1s })
    }

    _ = tasks.sleep(10ms)
    fake_net.at(address)
    _ = Udp.send(net.listen_udp(net.any_host(address), port), host, 4001, packet)
    []
  })[0]
}

test "an end at another address isn't taken for the peer, even if it has the port" with fake_net {
  expect printed_after_packet_from("127.0.0.2", 4002) == []
  expect printed_after_packet_from("127.0.0.1", 4002) == [
    "connecting (sending every 3600s, waiting 10800s): we hear the peer, but it hasn't shown that it hears us",
  ]
}

type NearbyPort = Int where 4002 <= it <= 4003

test "a packet is taken just if it has both the peer's address and its port" (
  octets: [Bool; 3],
  port: NearbyPort,
) with fake_net {
  [second, third, last] = octets.map(is_changed => if is_changed { 1 } else { 0 }) else never
  address = "127.{second}.{third}.{1 + last}"
  is_taken = not printed_after_packet_from(address, net.Port(port)).is_empty()
  expect is_taken == (address == "127.0.0.1" and port == 4002)
}

type StrangerMs = Int where 20 <= it <= 3_600_000

test "a pair comes up and stays up, whenever and however often a stranger sends" (
  start_ms: u8,
  interval_ms: StrangerMs,
) with fake_net {
  first = Options { port: 4001, peer: 4002, then: none, duration: 500ms }
  second = Options { ..first, port: 4002, peer: 4001 }
  stranger = Options { ..second, port: 4003, interval: 1ms * interval_ms }
  starts = [(first, 0s), (second, 110ms), (stranger, 1ms * Int(start_ms))]
  printed = tasks.map(starts, ((options, start)) => {
    _ = tasks.sleep(start)
    printed_by(options)
  })

  expect printed[0].map(line => "{line.cut(' ').0}") == ["connecting", "up"]
}

test "a datagram that's waiting is read, even if the next tick is already due" with fake_net {
  ours = net.listen_udp(host, 4001)
  theirs = net.listen_udp(host, 4002)
  _ = Udp.send(theirs, host, 4001, "beat")
  _ = tasks.sleep(10ms)
  expect receive_until(ours, 4002, Clock.monotonic() + each(-1s, 0s, 1us, 1s))?.size == 4
}

fn options_from(line: Str) -> Options {
  var env = FakeEnv { arguments: line.words().map(word => "{word}"), trusts_arguments: true }
  with Env = edit env { cli.read<Options>("demo") }
}

test "a signed end only comes up with a peer that has its key" with fake_net {
  (flag, comes_up) = each(("--key first.key", true), ("--key second.key", false), ("", false))
  ours = "--port 4001 --peer 4002 --for 1s --key first.key"
  theirs = "--port 4002 --peer 4001 --for 1s {flag}"
  printed = tasks.map([ours, theirs], line => printed_by(options_from(line)))[0]
  expect printed[0] == "signing with the key 72cd6e84"
  expect if comes_up { printed[printed.size - 1].starts_with("up ") } else { printed.size == 1 }
}

test "a key file of the wrong size is refused" with fake_net {
  expect run(options_from("--port 4001 --peer 4002 --key short.key")) fails :wrong_key_size(31)
}
