# Notes

## Open questions about the spec
- **Must it talk to BFD routers?** The spec reads like BFD (RFC 5880), but names no wire format. This
  package has its own. A BFD confirmation doesn't say which change it confirms, so a delayed one can
  confirm a rate that the peer never saw. Here each packet is numbered, and names the last one heard.
- **Whose "allowed misses"?** The sender's, as in BFD: each end says how many of its own heartbeats
  the peer should wait for.
- **May jitter send sooner than the peer's stated rate?** Yes, by up to a quarter, as in BFD. Sending
  later would bring down a healthy link that allows one miss.
- **Does "slows down only after the peer confirms" hold while the link is down?** Yes. A peer that we
  can't hear may still be timing us, so nothing backs off, even if the peer is dead.
- **Which interval is "agreed" during a change?** The safer one. If we ask the peer to slow down, we
  wait longer at once, since it obeys as soon as it hears us: our asking counts as our
  confirmation. If we ask it to speed up, we keep the longer wait until it confirms.
- **Is "every change" only up and down?** No. Changes of rate are reported too.
- **Should an unknown id have to answer us before we go by it?** It doesn't now: an end that's down or
  disabled takes it for a new peer, even in a straggler. This is the exception to rule 6. The end then
  goes by that run's rates, and may report the current run as a restart. Ruling it out would take a
  fourth step in the exchange, and a new flag in the packets.
- **Should a live link answer an unknown id at once?** It doesn't now, so that a straggler has no
  effect on it. A peer that had asked for one heartbeat an hour, and restarts, may wait most of that
  hour to be noticed. Answering would cost a packet for each straggler.
- **Must fixed ids work?** They don't if both ends restart at once (see README.md). An end that's down
  would have to accept lower serial numbers, and so duplicates too, against rule 6.

## Rules that must always hold
1. My link is reported up only after the peer has shown that it hears me.
2. My heartbeats slow down only after the peer confirms the new rate, or asks for it.
3. Silence brings my link down at exactly the agreed interval times the allowed misses.
4. Changing rates on a healthy link never sets off an alarm, at either end.
5. I'm told of every change, with a diagnosis that's true.
6. Garbage, duplicates and packets that were overtaken don't change my link or keep it alive.
7. Apart from jitter and news of a change, I never send faster than either end said it can manage.
   What the peer says counts once I accept its packet. If I state a slower rate, I keep my old one
   until the peer confirms (rule 2). So until then I go by the fastest that I've stated, from the
   last confirmed rates on, and never by a faster one.

## Other rules
- A restart is reported once the new peer echoes a packet that we sent after last hearing the old
  one. If the old peer's deadline comes first, the diagnosis is `silence`.
- An end remembers the last two ids that it has heard. The older is over once the newer echoes a
  packet that we sent after last hearing the older.
- A diagnosis says how things stood when the peer sent its packet. `peer_cannot_hear_us` means that
  the peer timed out, or that it has turned to a straggler of ours.
- After the peer falls silent, we keep to the last receive interval that it stated. Our packets give
  that pace, so a new run of the peer waits that long until we've heard its own rates.
