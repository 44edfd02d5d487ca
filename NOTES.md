# Notes

README.md explains the words that are used here. There are no open questions about the spec.

## Rules that must always hold
1. My link is reported up only after the peer has shown that it hears me.
2. Silence brings my link down at exactly the agreed interval times the allowed misses.
3. I'm told of every change, with a diagnosis that's true.
4. My heartbeats slow down only after the peer confirms the new rate, or asks for it. Until then I
   go by the fastest that I've stated, from the last confirmed rates on. Apart from jitter, news and
   answers, I never send faster than that, or than the last packet that I accepted asked for.
5. While my end stays down or disabled, what arrives earns at most one extra packet in each of my
   own send intervals, even if each packet asks for a new pace. A change of my own state, rates or
   keys goes out at once, and so does a new pace on a link that's connecting or up.
6. On a healthy link, no change of rates or keys sets off an alarm at either end, whichever keys the
   two owners state or remove, in whatever order, and however the link came up. A link isn't healthy
   while the peer has restarted or forced a key out, and we've yet to hear of it.
7. Garbage, duplicates and packets that were overtaken don't change my link or keep it alive. A link
   that's connecting or up ignores overtaken packets even after a removal. A packet that I don't
   accept can only earn an answer. But an end that's down or disabled may take a straggler for its
   peer, as README.md's limits say.
8. Two healthy ends come up by themselves on a path that loses and replays nothing, whatever runs
   came before and however they overlapped. Signed ends need a key in common.
9. If my peer restarts with a new id, and from then on no packet is lost and none straggles in, how
   long we take to come up isn't bound to the old run's rates. It's at most one of my own send
   intervals, plus two of the new run's agreed intervals, plus the trips of the exchange. The one
   exception takes a third interval (see "Restarts"). On a signed link, the same goes for a peer
   that restarts with any key that I hold.
10. On a signed link, nobody without a key that I hold now can do more to my link than lose, delay,
    repeat or reorder what my peer sent to me.
11. No packet, status, change or failure gives a key away.
12. A removal takes only the key that I named. That key then signs none of my packets and gets none
    accepted, unless I state it again.
13. Once both owners have removed a leaked key, nothing that was forged with it keeps the link down.
    If neither disables, rule 7 comes first, as README.md's limits say.

## Other rules

### Pace
- If we ask the peer to slow down, we wait longer at once, since it obeys as soon as it hears us. If
  we ask it to speed up, we keep the longer wait until it confirms.
- After the peer falls silent, we keep to the last receive interval that it stated, and never back
  off, since a peer that we can't hear may still be timing us. Our packets give that pace, so a new
  run of the peer waits that long until we've heard its own rates.

### Answers
- While we're connecting or up, a packet earns an answer if we don't accept it, but would have if we
  were disabled. So garbage, our own packets, the present peer's duplicates and overtaken packets,
  and those that we know to be old or from a run that was outlived earn none.
- While we stay down or disabled, a packet that we accept earns an answer if our pace now differs
  from the one that we last gave. Until we give the new one, the next heartbeat is timed by the
  shorter of the two, since someone may be timing us by the old.
- An answer is one ordinary packet, which still echoes the last one that we accepted. It's due at
  once, and the next heartbeat is timed from it. If news is due too, one packet serves for both.
- A packet earns no answer if less than our own send interval has passed since the last packet that
  earned one, even if the link has been down in between. Exactly that long is enough. This is the
  interval that we go by when the packet arrives, before the peer's receive interval lengthens it.

### Restarts
- A restart is reported once the new peer echoes a packet that we sent after last hearing the old
  one. If the old peer's deadline comes first, the diagnosis is `silence`.
- An end remembers the last two ids that it has heard. The older is outlived once the newer echoes a
  packet that we sent after last hearing the older. An end that's down still takes its later
  packets.
- An end that has taken a straggler for its peer goes by that run's rates, and may report the
  current run as a restart.
- A diagnosis says how things stood when the peer sent its packet. `peer_cannot_hear_us` means that
  the peer timed out, or that it has turned to a straggler of ours.
- A restart takes a third agreed interval in one rare case. The new run's first packet earns no
  answer, because another packet just did, and the new run starts connecting on a `down` packet of
  ours that was still in flight. Then it takes one heartbeat to earn an answer, one to show the
  restart and one to bring us up. The old run's rates still play no part.

### Keys
- The key that an end is made with needs no confirmation, so it's never reported as confirmed.
- Keys are told apart by all of their bytes. Two keys with one fingerprint are still two keys, and
  stating one is reported even if the list of fingerprints then looks the same. If the newer is in
  use, a removal is refused, and never falls to the older.
- Any accepted packet can confirm a key, even while we're down or disabled, and even if its run has
  since stopped. So if both ends have stated a new key, and the peer restarts with just the old one,
  its old run's last packet can make us drop that. The link then stays down until an owner states a
  common key. That packet is a straggler, so rule 9 stands.
- A key or a removal that's refused doesn't let time pass. Stating the newest key again does, as any
  other call would, so it may report silence.
- Removing a key other than the newest doesn't put off the newest's confirmation.
- On a signed link, bytes that begin with the signed version fail as `bad_signature`, whatever is
  wrong with them. A well-formed unsigned heartbeat fails as `unsigned`, and other garbage fails as
  it does on an unsigned link.
- A packet with several signatures is good if one of them is, so damage to another may go unnoticed.
  It then does just what the true packet does.

### Keys in use
- A key is in use only while we're connecting or up, and the deadline hasn't come. Then these are:
  - Every key, from when we start or force one out until the peer has caught up. A removal is forced
    if we're down or disabled. The peer has caught up once it echoes a packet that we sent since. If
    we've never forced one out, it's enough that a packet shows it to have the key we were made
    with.
  - Each key that we held when we last accepted a packet while either end wasn't up, as in the
    exchange, or before the peer had caught up. The peer may have been made with any of them, or
    have removed the others while it was down.
  - Each key that we've since sent as our newest, while it was the newest in the peer's last
    accepted packet too. The peer may have confirmed it, and dropped the rest.
- A key stops being in use when we drop it, or when an accepted packet shows that the peer lacks it.
  Only a packet that can't have been damaged unnoticed shows that: one with a single signature, or
  with two, if we don't hold its newest key. The key that signed such a packet is then the one in
  use. So once the peer has caught up, a mistyped key is refused only if we already held it during
  the exchange, and each packet of the peer's since had three or more keys, or two of which we hold
  the newest.

### Doubt after a removal
- After a removal, the last accepted packet is in doubt if we don't hold the key that signed it as
  the peer's newest. We keep to the pace that it asked for, though that may be forged. The doubt
  ends when we accept another. Until then:
  - An earlier packet of the peer's earns an answer, in any state, if we don't accept it.
  - While we're down or disabled, we accept one that echoes a packet which we never sent.
  - While we're down or disabled, each heartbeat's interval is at most the time from the removal to
    the last packet, or our own send interval if that's longer. These repeats count as news (rule
    4).
- When a key is removed or dropped, we forget the older of the two ids, unless we hold the key that
  signed its last packet as the newest.
