// One end of a link over UDP, on this machine. Start two, each with the other's port.
import addr
import cli
import heartbeats { Change, Interval, Link, Rates }
import io
import net
import tasks

// Runs one end of a link, and prints each change.
data Options {
  port: net.Port,              // the port to listen on
  peer: net.Port,              // the other end's port
  interval: Interval = 100ms,  // how fast to send and receive
  then: Interval?,             // change to this interval once the link is up
  duration: Duration = 60s,    // how long to run
  key: cli.File? = none,       // sign with the key in this file, which has just its 32 bytes
}

Options is cli.Cli { duration as "--for" }

const host: Host = "127.0.0.1"

fn random_number() -> u64 { Random.bytes(8).load_be64(0) }

fn rates_of(interval: Interval) -> Rates {
  Rates { send_interval: interval, receive_interval: interval, misses: 3 }
}

// A signed end's name is its port.
fn new_link(options: Options) -> Link {
  rates = rates_of(options.interval)
  file = options.key else return Link.new(random_number(), rates, Clock.monotonic())
  key = io.read(file.path(), max_bytes: 1024)
  link = Link.new_signed(
    random_number(),
    rates,
    Clock.monotonic(),
    key,
    "{options.port}",
    "{options.peer}",
  )
  for fingerprint in link.status().keys { Console.print("signing with the key {fingerprint}") }
  link
}

fn print(changes: [Change]) {
  for change in changes {
    status = change.after
    wait = status.incoming.map(pace => ", waiting {pace.detection_time()}") else ""
    Console.print(
      "{status.state} (sending every {status.outgoing.interval}{wait}): {change.diagnosis}"
    )
  }
}

// Returns the next datagram, or none if the time comes first or it isn't the peer's. An unsigned
// Link takes whoever it's given for its peer, so the sender has to be checked here.
fn receive_until(socket: net.Socket, peer: net.Port, time: MonotonicTime) -> List<u8>? {
  var bytes = List<u8>()
  outcome = tasks.limit_waits(time - Clock.monotonic(), () => {
    Udp.receive(socket, edit bytes, heartbeats.max_packet_size)
  })

  // A wait with no time left reads nothing, even if a datagram is there.
  sender = if outcome is :ok(_, from) {
    from
  } else if Udp.receive_now(socket, edit bytes, heartbeats.max_packet_size) is :ok(_, from) {
    from
  } else {
    return none
  }

  source = try sender.endpoint()
  if source.address == addr.parse(host) and source.port == Int(peer) { bytes } else { none }
}

fn run(options: Options) {
  socket = net.listen_udp(host, options.port)
  stop = Clock.monotonic() + options.duration
  var link = new_link(options)

  while Clock.monotonic() < stop and not tasks.is_canceled() {
    if options.then is some(interval) and link.state() == :up {
      print(link.set_rates(rates_of(interval), Clock.monotonic()))
    }

    tick = link.tick(Clock.monotonic(), random_number())
    print(tick.changes)

    // A packet that can't be sent is just one more that's lost.
    if tick.packet is some(packet) { _ = Udp.send(socket, host, options.peer, packet) }

    bytes = receive_until(socket, options.peer, min(link.next_tick(), stop)) else continue
    changes = link.receive(bytes, Clock.monotonic()) catch problem {
      Log.line("ignored a datagram: {problem}")
      continue
    }

    print(changes)
  }
}

fn main() -> u8 {
  options = cli.read<Options>("demo") catch e { return cli.report(e) }
  run(options)
  0
}
