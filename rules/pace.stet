// When an end sends, how its rates change, and what earns an answer.
part of heartbeats

// Sending slows down only to an interval that the peer has just asked for, or has just confirmed.
spec fn slows_only_by_consent(before: Link, after: Link) -> Bool {
  interval = after.status().outgoing.interval
  if interval <= before.status().outgoing.interval { return true }

  heard = after.peer.heard else return false
  is_confirmed = before.rates.unconfirmed_serial is some(serial)
    and heard.packet.echo is some(echo)
    and echo.sender == before.id
    and serial <= echo.serial < before.next_serial

  after.peer.heard != before.peer.heard
    and (interval == heard.packet.rates.receive_interval
      or (is_confirmed and interval == before.rates.stated.send_interval))
}

// Our new rates come into force as soon as an accepted packet echoes one that carried them, and
// never otherwise.
spec fn confirms_by_echo(before: Link, after: Link) -> Bool {
  is_confirmed = before.rates.unconfirmed_serial is some(serial)
    and after.peer.heard != before.peer.heard
    and after.peer.heard?.packet.echo is some(echo)
    and echo.sender == before.id
    and serial <= echo.serial < before.next_serial

  if not is_confirmed { return after.rates == before.rates }
  after.rates.stated == before.rates.stated and after.rates.unconfirmed_serial is none
}

spec fn pace_of(link: Link) -> Duration {
  max(link.rates.stated.send_interval, link.peer.heard?.packet.rates.receive_interval else 0s)
}

// A tick sends news and answers at once, in one packet. Otherwise it sends nothing in the first
// three quarters of an interval, and always sends in the last tenth.
spec fn keeps_pace(before: Link, after: Link, is_sending: Bool) -> Bool {
  if after.has_news() or after.owes_answer() { return false }
  if is_sending and after.sent?.at != after.clock { return false }
  if not is_sending and after.sent != before.sent { return false }

  last = before.sent else return is_sending
  if after.has_news_since(last) or before.owes_answer() { return is_sending }
  if after.clock == MonotonicTime.distant_future() { return true }

  waited = (after.clock - last.at).micros()
  interval = after.heartbeat_micros(last)
  if is_sending { waited >= interval * 3 / 4 } else { waited < interval * 9 / 10 }
}

// Heartbeats keep to the agreed interval. But an end that's down or disabled waits no longer than
// its last packet said. If it doubts the packet that it goes by, it also waits no longer than it
// had been in doubt, or than its own interval.
internal spec fn Link.heartbeat_micros(self, last: Sent) -> Int {
  agreed = @status().outgoing.interval.micros()
  if @state() is :connecting | :up { return agreed }

  promised = min(agreed, last.packet.rates.send_interval.micros())
  since = @peer.doubted_at else return promised
  min(promised, max((last.at - since).micros(), @rates.in_force.send_interval.micros()))
}

// Whether our state, or a live link's pace, differs from what we last told the peer, or we've gone
// down or stated new rates, or stated or removed a key, since.
internal spec fn Link.has_news(self) -> Bool { @has_news_since(@sent) }

spec fn Link.has_news_since(self, last: Sent?) -> Bool {
  packet = last?.packet else return true
  packet.state != @state()
    or (@state() is :connecting | :up and packet.rates.send_interval != pace_of(self))
    or packet.stamp.serial < @phase.attempt_serial
    or (@rates.unconfirmed_serial is some(first) and packet.stamp.serial < first)
    or (@signer?.keyring.unconfirmed_serial is some(first) and packet.stamp.serial < first)
    or (@removal_serial is some(first) and packet.stamp.serial < first)
}

// Whether a packet has earned an answer since we last sent one.
internal spec fn Link.owes_answer(self) -> Bool { @answer?.serial == @next_serial }

// A packet that we don't accept earns an answer if we would have when disabled, or if it was
// overtaken by one that we doubt. One that we accept earns it if we stay down or disabled, with a
// pace that we have yet to give. But none does within our own send interval of another.
spec fn limits_answers(before: Link, after: Link, packet: Packet) -> Bool {
  state = before.state_at(after.clock)
  is_deserving = if deserves_hearing(before, state, packet) {
    state is :down | :disabled
      and after.state() == state
      and before.sent is some(sent)
      and sent.packet.rates.send_interval != pace_of(after)
  } else {
    deserves_hearing(before, :disabled, packet) or is_doubtfully_old(before, packet)
  }

  is_too_soon = before.answer is some(last)
    and after.clock - last.earned_at < after.rates.in_force.send_interval

  if is_deserving and not is_too_soon {
    after.owes_answer() and after.answer?.earned_at == after.clock
  } else {
    after.answer == before.answer
  }
}
