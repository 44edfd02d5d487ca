// What a packet that we send says, which of the peer's we accept, and how those move our state.
part of heartbeats

// Whether bytes are signed as this link asks, if it does.
internal spec fn Link.is_genuine(self, bytes: [u8]) -> Bool {
  if @signer is some(signer) { signer.is_from_peer(bytes) } else { true }
}

// The part of a packet that says the same whether it's signed or not.
internal spec fn Link.heartbeat_in(self, bytes: [u8]) -> [u8] {
  if @signer is not none and bytes.size >= 54 { bytes[2..54] } else { bytes }
}

// A packet has the next number, echoes the last one that we accepted, and says how things stand.
spec fn tells_truth(link: Link, packet: Packet) -> Bool {
  packet.stamp.sender == link.id
    and packet.stamp.serial == link.next_serial - 1
    and packet.echo == link.peer.heard?.packet.stamp
    and packet.state == link.state()
    and packet.timed_out == link.phase.timed_out
    and gives_rates(link, packet)
}

// A packet has the stated rates, but doesn't promise to send faster than the peer can receive.
spec fn gives_rates(link: Link, packet: Packet) -> Bool {
  stated = link.rates.stated
  packet.rates.send_interval == pace_of(link)
    and packet.rates.receive_interval == stated.receive_interval
    and packet.rates.misses == stated.misses
}

// A packet is either accepted, or does nothing but let time pass and perhaps earn an answer.
spec fn takes_only_news(before: Link, after: Link, packet: Packet, changes: [Change]) -> Bool {
  if deserves_hearing(before, before.state_at(after.clock), packet) {
    after.peer.heard is some(heard)
      and heard.packet == packet
      and heard.at == after.clock
      and heard.next_serial == before.next_serial
  } else {
    after.peer.heard == before.peer.heard
      and after.rates == before.rates
      and changes.all(change => change.diagnosis == :silence)
  }
}

// We keep the front of an accepted packet just if the link is signed.
spec fn keeps_front(before: Link, after: Link, bytes: [u8]) -> Bool {
  if after.peer.heard == before.peer.heard { return true }
  front = after.peer.heard?.front else return after.signer is none
  after.signer is not none and front[..] == bytes.slice(0, 86)
}

// The peer's later packets are accepted. So is any that echoes one which we sent after last hearing
// the peer, since that shows a restart. Without that echo, another id only gets a hearing while
// we're timing nobody, and not if we know that the packet is old. Unless we're down, that includes
// any from a run that was outlived. And while we're timing nobody, a packet that we doubt doesn't
// shut out one whose echo shows a forgery.
spec fn deserves_hearing(link: Link, state: State, packet: Packet) -> Bool {
  if packet.stamp.sender == link.id { return false }
  last = link.peer.heard else return true
  shows_restart = packet.echo is some(echo)
    and echo.sender == link.id
    and last.next_serial <= echo.serial < link.next_serial

  if packet.stamp.sender == last.packet.stamp.sender {
    shows_forgery = is_doubtfully_old(link, packet)
      and packet.echo is some(echo)
      and echo.sender == link.id
      and echo.serial >= link.next_serial

    shows_restart
      or packet.stamp.serial > last.packet.stamp.serial
      or (state is :down | :disabled and shows_forgery)
  } else {
    is_old = link.peer.former is some(former)
      and packet.stamp.sender == former.stamp.sender
      and ((former.was_outlived and state != :down) or packet.stamp.serial <= former.stamp.serial)

    shows_restart or (state is :down | :disabled and not is_old)
  }
}

spec fn is_doubtfully_old(link: Link, packet: Packet) -> Bool {
  link.peer.doubted_at is not none
    and link.peer.heard is some(last)
    and packet.stamp.sender == last.packet.stamp.sender
    and packet.stamp.serial < last.packet.stamp.serial
}

// An accepted packet moves the state just when it shows a cause, and the diagnosis names that
// cause.
spec fn names_cause(before: Link, after: Link, packet: Packet, changes: [Change]) -> Bool {
  if not deserves_hearing(before, before.state_at(after.clock), packet) { return true }
  if cause_shown(before, after.clock, packet) is some(cause) {
    return changes.last()?.diagnosis == cause
      and changes.all(change => change.diagnosis == :silence or change.diagnosis == cause)
  }

  // The key's diagnosis outranks the rates'.
  if after.keys().size < before.keys().size {
    return changes.last()?.diagnosis == :key_confirmed
      and changes.all(change => change.diagnosis is :silence | :key_confirmed)
  }

  changes.all(change => match change.diagnosis {
    :silence | :rates_confirmed => true
    :peer_stated_rates =>
      packet.rates != before.peer.heard?.packet.rates and after.rates == before.rates
    else => false
  })
}

// Why an accepted packet should move the state, if it should.
spec fn cause_shown(link: Link, now: MonotonicTime, packet: Packet) -> Diagnosis? {
  if link.state() == :disabled { return none }
  hears_us = packet.echo is some(echo)
    and echo.sender == link.id
    and link.phase.attempt_serial <= echo.serial < link.next_serial

  if not link.is_timing(now) {
    if packet.state == :down { return :peer_heard }

    // If we've only just timed out, the peer can't have heard anything that we sent since.
    is_answer = link.state() == :down and packet.state == :connecting and hears_us
    return if is_answer { :both_ways_confirmed } else { none }
  }

  is_same_run = link.peer.heard is some(last)
    and packet.stamp.sender == last.packet.stamp.sender
    and packet.stamp.serial > last.packet.stamp.serial

  if not is_same_run { return :peer_restarted }
  if packet.state == :disabled { return :peer_disabled }
  if packet.state != :down and hears_us {
    return if link.state() == :up { none } else { :both_ways_confirmed }
  }

  if link.state() == :connecting { return none }
  if packet.state == :down and not packet.timed_out {
    :peer_went_down
  } else {
    :peer_cannot_hear_us
  }
}
