import fake_net
import system { FakeStdout }

fn printed_by(options: Options) -> List<Text> {
  var stdout = FakeStdout.new()
  with Console = edit stdout { run(options) }
  stdout.out.utf8_lossy().lines().map(line => "{line}")
}

test "two ends come up and slow down, and one notices when the other stops" with fake_net {
  first = Options { port: 4001, peer: 4002, then: none, duration: 10s }
  second = Options { port: 4002, peer: 4001, then: 500ms, duration: 3s }
  printed = tasks.map([first, second], options => {
    if options.port == second.port { _ = tasks.sleep(10ms) }
    printed_by(options)
  })

  expect printed[0] == [
    "connecting (sending every 100ms, waiting 300ms): we hear the peer, but it hasn't shown that it hears us",
    "up (sending every 500ms, waiting 1.5s): traffic flows both ways",
    "down (sending every 500ms, waiting 1.5s): nothing was heard in time, so the peer is dead or the path from it is broken",
  ]

  expect printed[1] == [
    "up (sending every 100ms, waiting 300ms): traffic flows both ways",
    "up (sending every 100ms, waiting 1.5s): we stated new rates",
    "up (sending every 500ms, waiting 1.5s): the peer confirmed our new rates",
  ]
}

test "an end at another port isn't taken for the peer" with fake_net {
  ours = Options { port: 4001, peer: 4002, then: none, duration: 1s }
  stranger = Options { port: 4003, peer: 4001, then: none, duration: 1s }
  expect tasks.map([ours, stranger], options => printed_by(options))[0] == []
}

type StrangerMs = Int where 20 <= it <= 3_600_000

test "a pair comes up and stays up, whenever and however often a stranger sends" (
  start_ms: u8,
  interval_ms: StrangerMs,
) with fake_net {
  first = Options { port: 4001, peer: 4002, then: none, duration: 500ms }
  second = Options { ..first, port: 4002, peer: 4001 }
  stranger = Options { ..second, port: 4003, interval: 1ms * interval_ms }
  starts = [(first, 0s), (second, 110ms), (stranger, 1ms * Int(start_ms))]
  printed = tasks.map(starts, ((options, start)) => {
    _ = tasks.sleep(start)
    printed_by(options)
  })

  expect printed[0].map(line => "{line.cut(' ').0}") == ["connecting", "up"]
}

test "a datagram that's waiting is read, even if the next tick is already due" with fake_net {
  ours = net.listen_udp(host, 4001)
  theirs = net.listen_udp(host, 4002)
  _ = Udp.send(theirs, host, 4001, "beat")
  _ = tasks.sleep(10ms)
  expect receive_until(ours, 4002, Clock.monotonic() + each(-1s, 0s, 1us, 1s))?.size == 4
}
