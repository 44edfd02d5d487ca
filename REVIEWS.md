# Reviews

## 2027-01-07, of 3a2e562
K1 is 32 bytes of value 1, and so on. Unless a case says otherwise, A and B are named "a" and "b" and
start at time 0 with K1. Both intervals are 100ms, misses are 3, each packet takes 40ms, each end
ticks just when it's asked to, and every random number is 0.

### What I tried
- From an outside program: README.md's example, the longest names and intervals, four keys, and
  printing a status alone, in a list, in a record and in a log. All worked. A `Change` doesn't print
  whole, but it didn't before signing either.
- About 15 million random histories of two signed ends, with keys stated and removed, forced
  removals, restarts, loss and reordering. After each, the network was left calm, and then both owners
  removed all that they could. The link always came up if the ends had a key in common, and nothing
  panicked. The removals found bug 1.
- The demo, signed and unsigned, with a change of rate, bad key files and a stranger (bug 2).
- Two runs of the peer alive at once. The link can flap, with no flood of packets, and settles when
  one run stops.

### Bugs
**1. On a healthy link, removing the only shared key can succeed, and the link goes down for good.**
It takes changes of key while the link was coming up, so it's rare, but the removal can come long
after. No packet is lost or reordered here:

1. A states K2 at 0ms, before its first tick. It removes K1 at 10ms, and states K1 again at 20ms.
2. B states K2 at 45ms, and removes K1 at 55ms. Both are up at 80ms.
3. At 10s both are still up. A holds K2 and K1, and B holds just K2. A tries to remove K1, and then
   K2.

- Right: removing K2 is refused as `key_in_use`, since the link runs on it (rule 11, and README.md's
  "Removing a key"). Removing K1 isn't refused as that, since B's packets have long had one
  signature, which shows that B lacks K1 (NOTES.md).
- Seen: the reverse. K1 is refused as `key_in_use`, and K2 is removed. A reports `silence` at
  10,245ms and B at 10,320ms, and both are still down at 60s.

README.md's steps for a leaked key lead there too, if one packet is lost. A states K2 and K3 at 20ms.
At 50ms B states K2, disables, removes K1 and enables, and its next packet is lost. Both are up by
195ms. At 10s, A is refused K1 and may remove K2, and both ends report `silence`.

Random histories also reached such an alarm after restarts, with no removal by an end that was down.
That was 2 in 4.5 million. None did with neither restarts nor such removals.

**2. The demo takes a stranger at another address for its peer, if the port is the same.** This is
minor. Start `tmp/demo --port 4001 --peer 4002`. From 127.0.0.2, port 4002, send it an unsigned `down`
packet with id 7 and both intervals at one hour.

- Right: it's dropped, as one from another port is. The peer is 127.0.0.1:4002, and README.md says
  that an unsigned link's transport has to keep out anyone else.
- Seen: `connecting (sending every 3600s, waiting 10800s)`. When the real peer starts, the demo
  reports "the peer has started afresh", which is untrue, and then comes up.

### Known gaps that could hurt a user, for the owner to decide
- **Mistyped keys can still fill an end, as in the ticket.** Packets take 1ms here. At 1s A states K3,
  K4 and K5 by mistake, and B states K6 by mistake and then K2. At 2s each end loses six packets, so
  the link goes down and comes back. At 5s all four typos are refused as `key_in_use`, and A is
  refused K2 as a fifth key. So A needs the other owner's help to make room, or has to take the link
  down. This is NOTES.md's open question.
- **Forcing out a new key can cost the old one too.** A states K2 at 1s, and B at 2s. At 2,010ms B is
  refused its removal, so it disables, removes K2 and enables. A confirms K2 at 2,040ms, and drops K1.
  The link stays down, though nobody removed K1.
- **A dead run's packet does the same,** if B restarts at 2,010ms with just K1. The link stays down
  until B states K2. The owner has decided to allow this.
- **Two recordings keep a signed link down for three hours.** Give each new end the first packet of an
  old, hourly run of its peer. Both wait until 10,800s, on a perfect network. Whoever replays them
  needs no key, and needn't block anything. The owner has decided to allow this too.
