// The rules that take two ends to state, while neither restarts. This file is only here for its
// proofs.
//
// Two real Links run any list of calls, on a network that may deliver any packet that was ever
// sent, at any time and any number of times, or never. Their clocks needn't agree. Either
// both are signed, or neither is.
must only panic explicitly

part proved_keys

import ./heartbeats { Fingerprint, Link, Rates }
import ./keyring { Key }
import ./negotiation { is_safe }
import ./proved_calls { Call, Start, Step }
import ./signing { Name, Signer, is_signed_at }
import ./wire { Packet, Stamp }

pub data End {
  link: Link,

  // By serial number, every packet that it has sent, and what its owner had stated at the time.
  packets: List<Packet> = [],
  stated: List<Rates> = [],

  // The same packets' bytes, and the keys that it held at the time.
  datagrams: List<List<u8>> = [],
  signers: List<Signer?> = [],
}

pub fn run(first: Start, second: Start, terms: Terms?, steps: [Step<Call<Size>>]) -> (End, End) {
  require first.id != second.id

  // Neither end ever refuses one of the other's packets, unless it's signed, and is a duplicate or
  // was overtaken.
  claim succeeds
  claim if succeeds {
    sends_as_expected(result.0, result.1) and sends_as_expected(result.1, result.0)
  }

  claim if succeeds {
    waits_as_agreed(result.0, result.1) and waits_as_agreed(result.1, result.0)
  }

  claim if succeeds {
    is_heard_if_up(result.0, result.1) and is_heard_if_up(result.1, result.0)
  }

  // Signed ends always have a key in common.
  claim if succeeds and terms is not none {
    any key in result.0.link.keys() { result.1.link.keys().has(key) }
  }

  var a = End { link: new_link(first, terms) }
  var b = End { link: new_link(second, terms.map(each => each.for_peer())) }
  for step in steps {
    invariant is_in_step(a, b) and is_in_step(b, a)
    invariant (a.link.signer is none) == (terms is none)

    if step.is_first_end { act(edit a, b, step) } else { act(edit b, a, step) }
  }

  (a, b)
}

// Two new ends do come up, whatever their rates, if three packets get through with no delay.
pub fn comes_up(
  ids: (u64, u64),
  rates: (Rates, Rates),
  terms: Terms?,
  now: MonotonicTime,
  random: u64,
) -> Bool {
  require ids.0 != ids.1 and now < MonotonicTime.distant_future()

  claim succeeds and result

  var a = new_link(Start { id: ids.0, rates: rates.0, now }, terms)
  var b = new_link(Start { id: ids.1, rates: rates.1, now }, terms.map(each => each.for_peer()))
  take_turn(edit a, edit b, now, random)
  take_turn(edit b, edit a, now, random)
  take_turn(edit a, edit b, now, random)
  a.state() == :up and b.state() == :up
}

// One of the three steps.
fn take_turn(edit from: Link, edit to: Link, now: MonotonicTime, random: u64) {
  proved require is_new(from, to, now) and is_new(to, from, now) and from.has_news()
  proved require (from.state(), to.state()) is (:down | :connecting, :down) | (:up, :connecting)

  claim succeeds
  claim is_new(from, to, now) and is_new(to, from, now) and to.has_news()
  claim from.state() == (old from).state()
  claim to.state() == if from.state() == :down { :connecting } else { :up }

  if from.tick(now, random).packet is some(bytes) { _ = to.receive(bytes, now) }
}

// No time has passed for this end, it has never gone down, and it has heard nobody but its peer.
spec fn is_new(link: Link, peer: Link, now: MonotonicTime) -> Bool {
  link.id != peer.id
    and link.signer?.name == peer.signer?.peer_name
    and link.keys() == peer.keys()
    and link.keys().size <= 1
    and link.clock == now
    and now < MonotonicTime.distant_future()
    and link.phase.attempt_serial == 0
    and if link.peer.heard is some(heard) {
      heard.at == now
        and heard.packet.stamp.sender == peer.id
        and heard.packet.stamp.serial < peer.next_serial
    }
}

// No change of rates, however far it has got, leaves an end sending more slowly than its peer
// expects, or counting on more misses than its peer allows.
spec fn sends_as_expected(sender: End, receiver: End) -> Bool {
  expected = receiver.link.status().incoming else return true
  actual = sender.link.status().outgoing
  actual.interval <= expected.interval and actual.misses <= expected.misses
}

// The interval that an end expects is its own, or the one that the peer's owner stated.
spec fn waits_as_agreed(sender: End, receiver: End) -> Bool {
  expected = receiver.link.status().incoming else return true
  sender.stated.get(last_heard(receiver)) is some(stated)
    and expected.interval
      == max(stated.send_interval, receiver.link.rates.in_force.receive_interval)
}

// If an end is up, its peer really has accepted a packet that it sent since it last went down.
spec fn is_heard_if_up(end: End, peer: End) -> Bool {
  if end.link.state() != :up { return true }
  heard = peer.link.peer.heard else return false
  end.link.phase.attempt_serial <= heard.packet.stamp.serial < end.packets.size
    and heard.packet == end.packets[Int(heard.packet.stamp.serial)]
}

fn act(edit end: End, peer: End, step: Step<Call<Size>>) {
  proved require is_in_step(end, peer) and is_in_step(peer, end)

  claim succeeds
  claim is_in_step(end, peer)
  claim is_in_step(peer, end)

  match step.action {
    :tick(random) => send(edit end, peer, step.now, random)
    :receive(serial) => if serial < peer.packets.size and not has_collision(end, peer, serial) {
      deliver(edit end, peer, step.now, serial)
    }
    :set_key(key) => set_key(edit end, peer, step.now, key)
    :remove_key(fingerprint) => remove_key(edit end, peer, step.now, fingerprint)
    :set_rates(rates) => _ = end.link.set_rates(rates, step.now)
    :disable => _ = end.link.disable(step.now)
    :enable => _ = end.link.enable(step.now)
  }
}

fn send(edit end: End, peer: End, now: MonotonicTime, random: u64) {
  proved require is_in_step(end, peer) and is_in_step(peer, end)

  claim succeeds
  claim is_in_step(end, peer)
  claim is_in_step(peer, end)

  bytes = end.link.tick(now, random).packet else return
  end.packets.push(wire.decode(if end.link.signer is none { bytes[..] } else { bytes[2..54] }))
  end.datagrams.push(bytes)
  end.signers.push(end.link.signer)
  end.stated.push(end.link.rates.stated)
}

fn deliver(edit end: End, peer: End, now: MonotonicTime, serial: Size) {
  proved require serial < peer.packets.size
  proved require is_in_step(end, peer) and is_in_step(peer, end)
  proved require not has_collision(end, peer, serial)

  claim succeeds
  claim is_in_step(end, peer)
  claim is_in_step(peer, end)

  // A duplicate, or a packet that was overtaken, is ignored. Any other is accepted.
  claim if serial <= last_heard(old end) {
    end.link.peer.heard == old end.link.peer.heard
  } else {
    last_heard(end) == serial
  }

  is_old = end.link.peer.heard is some(heard) and serial <= heard.packet.stamp.serial
  _ = end.link.receive(peer.datagrams[serial], now) catch problem {
    if end.link.signer is none or not is_old { fail problem }
  }

  // If it has dropped any keys, both ends now keep the one that was newest in this packet.
  prove if end.link.signer != old end.link.signer {
    peer.signers[serial] is some(signer)
      and keeps(end, last_heard(peer), signer.keyring.newest())
      and keeps(peer, serial, signer.keyring.newest())
  }
}

spec fn last_heard(end: End) -> Int {
  if end.link.peer.heard is some(heard) { Int(heard.packet.stamp.serial) } else { -1 }
}

// The invariant, for the packets that go in one direction.
spec fn is_in_step(sender: End, receiver: End) -> Bool {
  link = sender.link
  link.id != receiver.link.id
    and are_keys_in_step(sender, receiver)
    and sender.packets.size == link.next_serial
    and sender.stated.size == link.next_serial
    and last_heard(receiver) < link.next_serial
    and (if receiver.link.peer.heard is some(heard) {
      heard.packet == sender.packets[last_heard(receiver)]
    })
    and every serial, packet in sender.packets {
      packet.stamp.sender == link.id
        and packet.stamp.serial == serial
        and is_backed(sender, receiver, serial, packet)
        and echoes_truly(sender, receiver, serial, packet)
        and is_slowed_as_asked(sender, receiver, serial, packet)
    }
}

// The sender still keeps the promises of each packet that the receiver may yet go by.
spec fn is_backed(sender: End, receiver: End, serial: Int, packet: Packet) -> Bool {
  rates = sender.link.rates
  (if serial >= last_heard(receiver) { is_safe(rates.in_force, packet.rates) })
    and if rates.unconfirmed_serial is some(first) and serial >= first {
      is_safe(rates.stated, packet.rates)
    }
}

// An echo is of a packet that the sender had accepted. In an old packet, it's too old to be taken
// for a restart.
spec fn echoes_truly(sender: End, receiver: End, serial: Int, packet: Packet) -> Bool {
  echo = packet.echo else return true
  echo.serial <= last_heard(sender)
    and if receiver.link.peer.heard is some(heard) and serial <= last_heard(receiver) {
      echo.serial < heard.next_serial
    }
}

// If a packet gives a slower pace than its owner stated, the packet that it echoes asked for that,
// and the receiver is still willing to wait that long.
spec fn is_slowed_as_asked(sender: End, receiver: End, serial: Int, packet: Packet) -> Bool {
  interval = packet.rates.send_interval
  stated = sender.stated.get(serial) else return false
  if interval <= stated.send_interval { return interval == stated.send_interval }
  if serial < last_heard(receiver) { return true }

  interval == receiver.packets.get(echoed(packet))?.rates.receive_interval
    and interval <= receiver.link.rates.in_force.receive_interval
    and every earlier, other in sender.packets {
      if earlier < serial { echoed(other) <= echoed(packet) }
    }
}

spec fn echoed(packet: Packet) -> Int {
  if packet.echo is some(echo) { Int(echo.serial) } else { -1 }
}
