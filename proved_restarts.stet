// The rules that hold when unsigned ends restart. This file is only here for its proofs.
//
// As in proved_two_ends.stet, the network may deliver any packet that was ever sent, at any time.
// Here that includes the packets of an end's earlier runs, each of which had an id of its own.
must only panic explicitly

import ./heartbeats { Change, Link, Rates }
import ./proved_calls { Call, Start, Step }
import ./wire { Packet }

pub type Action = call(Call<Size>) | restart(u64, Rates)

// A packet, and the position in the peer's history of the last one that its sender had accepted.
pub data Sending { packet: Packet, heard: Size? }

pub data End {
  link: Link,

  // All that this end has sent, in any of its runs, and where the current run begins.
  history: List<Sending> = [],
  run_start: Size = 0,

  // The position in the peer's history of the last packet that the current run accepted.
  heard: Size? = none,

  // The same for the run of the peer that it heard before that one, and whether it reported a
  // restart when it left that run.
  left: Size? = none,
  saw_restart: Bool = false,
}

pub fn run(first: Start, second: Start, steps: [Step<Action>]) -> (End, End) {
  claim succeeds
  claim if succeeds {
    is_heard_if_up(result.0, result.1) and is_heard_if_up(result.1, result.0)
  }

  var a = End { link: Link.new(first.id, first.rates, first.now) }
  var b = End { link: Link.new(second.id, second.rates, second.now) }
  for step in steps {
    // The claims here and in `deliver` follow from this, which every step keeps true.
    invariant is_in_step(a, b) and is_in_step(b, a)

    if step.is_first_end { act(edit a, b, step) } else { act(edit b, a, step) }
  }

  (a, b)
}

// If an end is up, a run of its peer really has accepted a packet that the end's current run sent
// since it last went down.
spec fn is_heard_if_up(end: End, peer: End) -> Bool {
  if end.link.state() != :up { return true }
  answer = end.heard else return false
  peer.history.get(answer)?.heard is some(position)
    and end.run_start + end.link.phase.attempt_serial <= position < end.history.size
}

fn act(edit end: End, peer: End, step: Step<Action>) {
  proved require is_in_step(end, peer) and is_in_step(peer, end)

  claim succeeds
  claim is_in_step(end, peer)
  claim is_in_step(peer, end)

  match step.action {
    :call(:tick(random)) => send(edit end, peer, step.now, random)
    :call(:receive(position)) => if position < peer.history.size {
      _ = deliver(edit end, peer, step.now, position)
    }
    :call(:set_rates(rates)) => _ = end.link.set_rates(rates, step.now)
    :call(:set_key(key)) => _ = end.link.set_key(key, step.now) catch _ {}
    :call(:remove_key(fingerprint)) => _ = end.link.remove_key(fingerprint, step.now) catch _ {}
    :call(:disable) => _ = end.link.disable(step.now)
    :call(:enable) => _ = end.link.enable(step.now)
    :restart(id, rates) => if end.history.all(sending => sending.packet.stamp.sender != id) {
      end.link = Link.new(id, rates, step.now)
      end.run_start = end.history.size
      end.heard = none
      end.left = none
    }
  }
}

fn send(edit end: End, peer: End, now: MonotonicTime, random: u64) {
  proved require is_in_step(end, peer) and is_in_step(peer, end)

  claim succeeds
  claim is_in_step(end, peer)
  claim is_in_step(peer, end)

  bytes = end.link.tick(now, random).packet else return
  end.history.push(Sending { packet: wire.decode(bytes), heard: end.heard })
}

fn deliver(edit end: End, peer: End, now: MonotonicTime, position: Size) -> List<Change> {
  proved require position < peer.history.size
  proved require is_in_step(end, peer) and is_in_step(peer, end)

  claim succeeds
  claim is_in_step(end, peer)
  claim is_in_step(peer, end)

  // Nothing that was sent before the last accepted packet, by whichever run, upsets a link that's
  // connecting or up, or keeps it alive.
  claim if succeeds and old end.heard is some(last) and position <= last {
    if (old end).link.deadline() is some(deadline) and max(old end.link.clock, now) < deadline {
      result.is_empty() and end.link.deadline() == deadline
    }
  }

  // A restart is only reported for a later packet of another run.
  claim if succeeds and result.any(change => change.diagnosis == :peer_restarted) {
    old end.heard is some(last)
      and last < position
      and peer.history[last].packet.stamp.sender != peer.history[position].packet.stamp.sender
  }

  // In any state, a straggler from a run that it knows is neither accepted nor answered.
  claim if is_known_straggler(old end, peer, now, position) {
    end.link.peer.heard == old end.link.peer.heard and end.link.answer == old end.link.answer
  }

  // But an end that's down or disabled never shuts out the peer's current run.
  claim if (old end).link.deadline() is none and is_fresh(old end, peer, position) {
    end.heard == position
  }

  before = end.link.peer.heard
  changes = end.link.receive(wire.encode(peer.history[position].packet), now)
  if end.link.peer.heard?.packet.stamp.sender != before?.packet.stamp.sender {
    end.left = end.heard
    end.saw_restart = changes.any(change => change.diagnosis == :peer_restarted)
  }

  if end.link.peer.heard != before { end.heard = position }

  // The hard part of the invariant goes differently if the end has turned to another run.
  prove remembers_former(peer, end) by {
    cases end.link.peer.heard?.packet.stamp.sender == before?.packet.stamp.sender
  }

  changes
}

// It's a duplicate or an overtaken packet from one of the last two runs that the end has heard, or,
// unless the end is down, any packet at all from the run whose restart it reported.
spec fn is_known_straggler(end: End, peer: End, now: MonotonicTime, position: Size) -> Bool {
  sender = packet_at(peer, position)?.stamp.sender
  if end.heard is some(last) and sender == packet_at(peer, last)?.stamp.sender {
    return position <= last
  }

  is_down = end.link.state_at(max(end.link.clock, now)) == :down
  end.left is some(left)
    and sender == packet_at(peer, left)?.stamp.sender
    and (position <= left or (end.saw_restart and not is_down))
}

spec fn is_fresh(end: End, peer: End, position: Size) -> Bool {
  end.link.id != peer.link.id
    and position >= peer.run_start
    and (if end.heard is some(last) { position > last })
    and if end.left is some(left) { position > left }
}

// The invariant, for the packets that go in one direction.
spec fn is_in_step(sender: End, receiver: End) -> Bool {
  history = sender.history
  history.size == sender.run_start + sender.link.next_serial
    and sender.link.signer is none
    and receiver.link.peer.heard?.packet == packet_at(sender, receiver.heard)
    and (if receiver.heard is some(last) { last < history.size })
    and remembers_former(sender, receiver)
    and every position, sending in history {
      is_numbered(sender, position, sending.packet) and echoes_truly(receiver, position, sending)
    }
}

// A run that we note as outlived really is over. No packet of it that's known to be old has an echo
// that could pass for a restart.
spec fn remembers_former(sender: End, receiver: End) -> Bool {
  former = receiver.link.peer.former else return receiver.left is none
  left = receiver.left else return false
  heard = receiver.link.peer.heard else return false
  former.stamp == packet_at(sender, left)?.stamp
    and former.stamp.sender != heard.packet.stamp.sender
    and former.next_serial <= heard.next_serial
    and (if receiver.saw_restart { former.was_outlived })
    and (if former.was_outlived { left < sender.run_start })
    and every position, sending in sender.history {
      if sending.heard is some(echoed) {
        (if position <= left { echoed < receiver.run_start + former.next_serial })
          and if former.was_outlived and sending.packet.stamp.sender == former.stamp.sender {
            echoed < receiver.run_start + heard.next_serial
          }
      }
    }
}

spec fn packet_at(end: End, position: Size?) -> Packet? { end.history.get(try position)?.packet }

// Only the current run uses its id, and each run's numbers go up.
spec fn is_numbered(sender: End, position: Int, packet: Packet) -> Bool {
  stamp = packet.stamp
  (stamp.sender == sender.link.id) == (position >= sender.run_start)
    and (if position >= sender.run_start { stamp.serial == position - sender.run_start })
    and every earlier, other in sender.history {
      if earlier < position and other.packet.stamp.sender == stamp.sender {
        other.packet.stamp.serial < stamp.serial
      }
    }
}

// An echo is of a packet that the sender had accepted. In an old packet, it's too old to be taken
// for a restart.
spec fn echoes_truly(receiver: End, position: Int, sending: Sending) -> Bool {
  echoed = sending.heard else return sending.packet.echo is none
  echoed < receiver.history.size
    and sending.packet.echo == receiver.history[echoed].packet.stamp
    and if receiver.heard is some(last)
        and position <= last
        and receiver.link.peer.heard is some(heard) {
          echoed < receiver.run_start + heard.next_serial
        }
}
