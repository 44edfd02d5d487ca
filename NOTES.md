# Notes

## Open questions about the spec
- **How fast may an end send once it has removed the key behind the pace that it goes by?** A forged
  request for hourly heartbeats looks just like a real one. Rule 7 says to obey it, and rule 17 that
  it mustn't keep the link down. So we keep the pace, but repeat the removal's news at gaps that grow
  ("Other rules"). A peer that really is slow gets a few extra packets, and after a loss the link
  comes back late. Forgetting the pace would mend that, but would flood such a peer.
- **May a removal undo a forgery while both ends stay up?** A leaked key that isn't in use can be
  removed without disabling. If both ends are then going by forgeries with several signatures, each
  takes the other's packets for overtaken ones, and rule 6 says to ignore those. Rule 6 stands, so
  they stay up, unheard, until a forged deadline comes or either owner disables and enables.

## Rules that must always hold
1. My link is reported up only after the peer has shown that it hears me.
2. My heartbeats slow down only after the peer confirms the new rate, or asks for it.
3. Silence brings my link down at exactly the agreed interval times the allowed misses.
4. Changing rates on a healthy link never sets off an alarm, at either end.
5. I'm told of every change, with a diagnosis that's true.
6. Garbage, duplicates and packets that were overtaken don't change my link or keep it alive. A
   packet that my link doesn't accept never changes its status or keeps it alive. All it can do is
   earn an answer.
7. Apart from jitter, news of a change and answers, I never send faster than either end said it can
   manage. What the peer says counts once I accept its packet. If I state a slower rate, I keep my
   old one until the peer confirms (rule 2). So until then I go by the fastest that I've stated, from
   the last confirmed rates on, and never by a faster one.
8. While my end stays down or disabled, what arrives earns at most one extra packet in each of my own
   send intervals, even if each packet asks for a new pace. A change of my own state, rates or keys
   goes out at once, and so does a new pace on a link that's connecting or up.
9. If my peer restarts with a new id, and from then on no packet is lost and none straggles in, how
   long we take to come up isn't bound to the old run's rates: it's at most one of my own send
   intervals, plus two of the new run's agreed intervals, plus the trips of the exchange. The
   owner's decision on a third interval is the one exception. On a signed link, the same goes for a
   peer that restarts with any key that I hold.
10. On a signed link, nobody without a key that I hold now can do more to my link than lose, delay,
    repeat or reorder what my peer sent to me.
11. Changing keys on a healthy link never sets off an alarm at either end, whichever keys the two
    owners state or remove, in whatever order.
12. No packet, status, change or failure gives a key away.
13. Once I've removed a key, it signs none of my packets and gets none accepted, unless I state it
    again.
14. A removal takes only the key that I named.
15. Two healthy ends come up by themselves on a path that loses and replays nothing, whatever runs
    came before and however they overlapped. Signed ends need a key in common.
16. No removal by an end that's connecting or up takes a healthy link down, however the link came
    up. A link isn't healthy while the peer has restarted or forced a key out, and we've yet to hear.
17. Once both owners have removed a leaked key, nothing that was forged with it keeps the link down.

## Other rules
- While we're connecting or up, a packet earns an answer if we don't accept it, but would have if we
  were disabled. So garbage, our own packets, the present peer's duplicates and overtaken packets,
  and those that we know to be old or from a run that's over earn none.
- While we stay down or disabled, a packet that we accept earns an answer if our pace now differs from
  the one that we last gave. Until we give the new one, the next heartbeat is timed by the shorter of
  the two, since someone may be timing us by the old.
- An answer is one ordinary packet, which still echoes the last one that we accepted. It's due at
  once, and the next heartbeat is timed from it. If news is due too, one packet serves for both.
- A packet earns no answer if less than our own send interval has passed since the last packet that
  earned one, even if the link has been down in between. Exactly that long is enough. This is the
  interval that we go by when the packet arrives, before the peer's receive interval lengthens it.
- A restart is reported once the new peer echoes a packet that we sent after last hearing the old
  one. If the old peer's deadline comes first, the diagnosis is `silence`.
- An end remembers the last two ids that it has heard. The older is over once the newer echoes a
  packet that we sent after last hearing the older. An end that's down still takes its later packets.
- A diagnosis says how things stood when the peer sent its packet. `peer_cannot_hear_us` means that
  the peer timed out, or that it has turned to a straggler of ours.
- After the peer falls silent, we keep to the last receive interval that it stated. Our packets give
  that pace, so a new run of the peer waits that long until we've heard its own rates.
- The key that an end is made with needs no confirmation, so it's never reported as confirmed.
- Keys are told apart by all of their bytes. Two keys with one fingerprint are still two keys, and
  stating one is reported even if the list of fingerprints then looks the same.
- Any accepted packet can confirm a key, even while we're down or disabled.
- A key or a removal that's refused doesn't let time pass. Stating the newest key again does, as any
  other call would, so it may report silence.
- Removing a key other than the newest doesn't put off the newest's confirmation.
- If two keys share a fingerprint and the newer is in use, the removal is refused. It never falls to
  the older.
- A key is in use only while we're connecting or up, and the deadline hasn't come. Then these are:
  - Every key, from when we start or force one out until the peer has caught up. A removal is forced
    if we're down or disabled. The peer has caught up once it echoes a packet that we sent since. If
    we've never forced one out, it's enough that a packet shows it to have the key we were made with.
  - Each key that we held when we last accepted a packet while either end wasn't up, as in the
    exchange, or before the peer had caught up. The peer may have been made with any of them, or have
    removed the others while it was down.
  - Each key that we've since sent as our newest, while it was the newest in the peer's last accepted
    packet too. The peer may have confirmed it, and dropped the rest.
- A key stops being in use when we drop it, or when an accepted packet shows that the peer lacks it.
  Only a packet that can't have been damaged unnoticed shows that: one with a single signature, or
  with two, if we don't hold its newest key. The key that signed such a packet is then the one in use.
  So once the peer has caught up, a mistyped key is refused only if we already held it during the
  exchange, and each packet of the peer's since had three or more keys, or two of which we hold the
  newest.
- After a removal, we doubt the last accepted packet if we don't hold the key that signed it as the
  peer's newest. The doubt ends when we accept another. Until then:
  - An earlier packet of the peer's earns an answer, in any state, if we don't accept it.
  - While we're down or disabled, we accept one that echoes a packet which we never sent.
  - While we're down or disabled, each heartbeat's interval is at most the time from the removal to
    the last packet, or our own send interval if that's longer. These repeats count as news (rule 7).
- When a key is removed or dropped, we forget the older of the two ids, unless we hold the key that
  signed its last packet as the newest.
- On a signed link, bytes that begin with the signed version fail as `bad_signature`, whatever is
  wrong with them. A well-formed unsigned heartbeat fails as `unsigned`, and other garbage fails as
  it does on an unsigned link.
- A packet with several signatures is good if one of them is, so damage to another may go unnoticed.
  It then does just what the true packet does.

### The owner's decisions
- **The exchange keeps its three steps.** So an end that's down or disabled may take an unknown
  straggler for its peer, which is the exception to rule 6. It then goes by that run's rates, and may
  report the current run as a restart. Both ends may even do so at once, and then wait by those rates.
- **An end that's down may listen again to a run that it took to be over,** as to any straggler.
- **One straggler can be enough for that wait,** if a new run takes it while its peer is still timing
  the old run. On a signed link, a recording of a real packet is a straggler too.
- **A link that's connecting or up refuses to remove a key that the peer may be counting on,** even
  a mistyped one. Disabling forces the removal.
- **A dead run's packet may confirm a key.** Say both ends have stated a new key, and the peer
  restarts with just the old one. If its old run's confirming packet then arrives, we drop the old
  key, and the link stays down until an owner states a common key. That packet is a straggler, so
  rule 9 stands.
- **A restart may take a third agreed interval in one rare case.** The new run's first packet earns
  no answer, because another packet just did, and the new run starts connecting on a `down` packet of
  ours that was still in flight. Then it takes one heartbeat to earn an answer, one to show the
  restart and one to bring us up. The old run's rates still play no part.
- **Fixed ids needn't work.** They don't if both ends restart at once.
- **A new run may report silence once,** if it's timing by a late copy of an old packet.
- **The wire format is our own,** and not BFD's (RFC 5880). A BFD confirmation doesn't say which
  change it confirms. Here each packet is numbered, and names the last one heard.
- **The allowed misses are the sender's:** each end says how many of its own heartbeats the peer
  should wait for.
- **Jitter sends sooner than the stated interval,** by up to a quarter. Sending later would bring down
  a healthy link that allows one miss.
- **Rule 2 holds while the link is down.** A peer that we can't hear may still be timing us, so
  nothing backs off, even if the peer is dead.
- **During a change, the agreed interval is the safer one.** If we ask the peer to slow down, we wait
  longer at once, since it obeys as soon as it hears us. If we ask it to speed up, we keep the longer
  wait until it confirms.
- **Changes of rate are reported,** as well as changes of state.
