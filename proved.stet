// The rules that take two ends to state. This file is only here for its proofs.
//
// Two real Links run any list of actions, on a network that may deliver any packet that was ever
// sent, at any time and any number of times, or never. Their clocks needn't agree.
must only panic explicitly

import ./heartbeats { Link, Rates }
import ./negotiation { is_safe }
import ./wire { Packet, Stamp }

pub type Action = tick(u64) | receive(Size) | set_rates(Rates) | disable | enable

pub data Step { is_first_end: Bool, now: MonotonicTime, action: Action }

pub data End {
  link: Link,

  // By serial number, every packet that it has sent, and what its owner had stated at the time.
  packets: List<Packet> = [],
  stated: List<Rates> = [],
}

pub data Start { id: u64, rates: Rates, now: MonotonicTime }

pub fn run(first: Start, second: Start, steps: [Step]) -> (End, End) {
  require first.id != second.id

  // Neither end ever refuses one of the other's packets.
  claim succeeds
  claim if succeeds {
    sends_as_expected(result.0, result.1) and sends_as_expected(result.1, result.0)
  }

  claim if succeeds {
    waits_as_agreed(result.0, result.1) and waits_as_agreed(result.1, result.0)
  }

  claim if succeeds {
    is_heard_if_up(result.0, result.1) and is_heard_if_up(result.1, result.0)
  }

  var a = End { link: Link.new(first.id, first.rates, first.now) }
  var b = End { link: Link.new(second.id, second.rates, second.now) }
  for step in steps {
    invariant is_in_step(a, b) and is_in_step(b, a)

    if step.is_first_end { act(edit a, b, step) } else { act(edit b, a, step) }
  }

  (a, b)
}

// Two new ends do come up, whatever their rates, if three packets get through with no delay.
pub fn comes_up(ids: (u64, u64), rates: (Rates, Rates), now: MonotonicTime, random: u64) -> Bool {
  require ids.0 != ids.1 and now < MonotonicTime.distant_future()

  claim succeeds and result

  var a = Link.new(ids.0, rates.0, now), b = Link.new(ids.1, rates.1, now)
  _ = b.receive(a.tick(now, random).packet else return false, now)
  _ = a.receive(b.tick(now, random).packet else return false, now)
  _ = b.receive(a.tick(now, random).packet else return false, now)
  a.state() == :up and b.state() == :up
}

// No change of rates, however far it has got, leaves an end sending more slowly than its peer
// expects, or counting on more misses than its peer allows.
spec fn sends_as_expected(sender: End, receiver: End) -> Bool {
  expected = receiver.link.status().incoming else return true
  actual = sender.link.status().outgoing
  actual.interval <= expected.interval and actual.misses <= expected.misses
}

// The interval that an end expects is its own, or the one that the peer's owner stated.
spec fn waits_as_agreed(sender: End, receiver: End) -> Bool {
  expected = receiver.link.status().incoming else return true
  sender.stated.get(last_heard(receiver)) is some(stated)
    and expected.interval
      == max(stated.send_interval, receiver.link.rates.in_force.receive_interval)
}

// If an end is up, its peer really has accepted a packet that it sent since it last went down.
spec fn is_heard_if_up(end: End, peer: End) -> Bool {
  if end.link.state() != :up { return true }
  heard = peer.link.heard else return false
  end.link.phase.attempt_serial <= heard.packet.stamp.serial < end.packets.size
    and heard.packet == end.packets[Int(heard.packet.stamp.serial)]
}

fn act(edit end: End, peer: End, step: Step) {
  proved require is_in_step(end, peer) and is_in_step(peer, end)

  claim succeeds
  claim is_in_step(end, peer)
  claim is_in_step(peer, end)

  match step.action {
    :tick(random) => send(edit end, peer, step.now, random)
    :receive(serial) => if serial < peer.packets.size { deliver(edit end, peer, step.now, serial) }
    :set_rates(rates) => _ = end.link.set_rates(rates, step.now)
    :disable => _ = end.link.disable(step.now)
    :enable => _ = end.link.enable(step.now)
  }
}

fn send(edit end: End, peer: End, now: MonotonicTime, random: u64) {
  proved require is_in_step(end, peer) and is_in_step(peer, end)

  claim succeeds
  claim is_in_step(end, peer)
  claim is_in_step(peer, end)

  bytes = end.link.tick(now, random).packet else return
  end.packets.push(wire.decode(bytes))
  end.stated.push(end.link.rates.stated)
}

fn deliver(edit end: End, peer: End, now: MonotonicTime, serial: Size) {
  proved require serial < peer.packets.size
  proved require is_in_step(end, peer) and is_in_step(peer, end)

  claim succeeds
  claim is_in_step(end, peer)
  claim is_in_step(peer, end)

  // A duplicate, or a packet that was overtaken, is ignored. Any other is accepted.
  claim if serial <= last_heard(old end) {
    end.link.heard == old end.link.heard
  } else {
    last_heard(end) == serial
  }

  _ = end.link.receive(wire.encode(peer.packets[serial]), now)
}

spec fn last_heard(end: End) -> Int {
  if end.link.heard is some(heard) { Int(heard.packet.stamp.serial) } else { -1 }
}

// The invariant, for the packets that go in one direction.
spec fn is_in_step(sender: End, receiver: End) -> Bool {
  link = sender.link
  link.id != receiver.link.id
    and link.signer is none
    and sender.packets.size == link.next_serial
    and sender.stated.size == link.next_serial
    and last_heard(receiver) < link.next_serial
    and (if receiver.link.heard is some(heard) {
      heard.packet == sender.packets[last_heard(receiver)]
    })
    and every serial, packet in sender.packets {
      packet.stamp.sender == link.id
        and packet.stamp.serial == serial
        and is_backed(sender, receiver, serial, packet)
        and echoes_truly(sender, receiver, serial, packet)
        and is_slowed_as_asked(sender, receiver, serial, packet)
    }
}

// The sender still keeps the promises of each packet that the receiver may yet go by.
spec fn is_backed(sender: End, receiver: End, serial: Int, packet: Packet) -> Bool {
  rates = sender.link.rates
  (if serial >= last_heard(receiver) { is_safe(rates.in_force, packet.rates) })
    and if rates.unconfirmed_serial is some(first) and serial >= first {
      is_safe(rates.stated, packet.rates)
    }
}

// An echo is of a packet that the sender had accepted. In an old packet, it's too old to be taken
// for a restart.
spec fn echoes_truly(sender: End, receiver: End, serial: Int, packet: Packet) -> Bool {
  echo = packet.echo else return true
  echo.serial <= last_heard(sender)
    and if receiver.link.heard is some(heard) and serial <= last_heard(receiver) {
      echo.serial < heard.next_serial
    }
}

// If a packet gives a slower pace than its owner stated, the packet that it echoes asked for that,
// and the receiver is still willing to wait that long.
spec fn is_slowed_as_asked(sender: End, receiver: End, serial: Int, packet: Packet) -> Bool {
  interval = packet.rates.send_interval
  stated = sender.stated.get(serial) else return false
  if interval <= stated.send_interval { return interval == stated.send_interval }
  if serial < last_heard(receiver) { return true }

  interval == receiver.packets.get(echoed(packet))?.rates.receive_interval
    and interval <= receiver.link.rates.in_force.receive_interval
    and every earlier, other in sender.packets {
      if earlier < serial { echoed(other) <= echoed(packet) }
    }
}

spec fn echoed(packet: Packet) -> Int {
  if packet.echo is some(echo) { Int(echo.serial) } else { -1 }
}
