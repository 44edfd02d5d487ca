# Reviews

## 2027-01-07, of 3a2e562
K1 is 32 bytes of value 1, and so on. Unless a case says otherwise, A and B are named "a" and "b" and
start at time 0 with K1. Both intervals are 100ms, misses are 3, each packet takes 40ms, each end
ticks just when it's asked to, and every random number is 0.

### What I tried
- From an outside program: README.md's example, the longest names and intervals, four keys, and
  printing a status alone, in a list, in a record and in a log. All worked. A `Change` doesn't print
  whole, but it didn't before signing either.
- About 15 million random histories of two signed ends, with keys stated and removed, forced
  removals, restarts, loss and reordering. After each, the network was left calm, and then both owners
  removed all that they could. The link always came up if the ends had a key in common, and nothing
  panicked. The removals found bug 1.
- The demo, signed and unsigned, with a change of rate, bad key files and a stranger (bug 2).
- Two runs of the peer alive at once. The link can flap, with no flood of packets, and settles when
  one run stops.

### Bugs
**1. On a healthy link, removing the only shared key can succeed, and the link goes down for good.**
It takes changes of key while the link was coming up, so it's rare, but the removal can come long
after. No packet is lost or reordered here:

1. A states K2 at 0ms, before its first tick. It removes K1 at 10ms, and states K1 again at 20ms.
2. B states K2 at 45ms, and removes K1 at 55ms. Both are up at 80ms.
3. At 10s both are still up. A holds K2 and K1, and B holds just K2. A tries to remove K1, and then
   K2.

- Right: removing K2 is refused as `key_in_use`, since the link runs on it (rule 11, and README.md's
  "Removing a key"). Removing K1 isn't refused as that, since B's packets have long had one
  signature, which shows that B lacks K1 (NOTES.md).
- Seen: the reverse. K1 is refused as `key_in_use`, and K2 is removed. A reports `silence` at
  10,245ms and B at 10,320ms, and both are still down at 60s.

README.md's steps for a leaked key lead there too, if one packet is lost. A states K2 and K3 at 20ms.
At 50ms B states K2, disables, removes K1 and enables, and its next packet is lost. Both are up by
195ms. At 10s, A is refused K1 and may remove K2, and both ends report `silence`.

Random histories also reached such an alarm after restarts, with no removal by an end that was down.
That was 2 in 4.5 million. None did with neither restarts nor such removals.

**2. The demo takes a stranger at another address for its peer, if the port is the same.** This is
minor. Start `tmp/demo --port 4001 --peer 4002`. From 127.0.0.2, port 4002, send it an unsigned `down`
packet with id 7 and both intervals at one hour.

- Right: it's dropped, as one from another port is. The peer is 127.0.0.1:4002, and README.md says
  that an unsigned link's transport has to keep out anyone else.
- Seen: `connecting (sending every 3600s, waiting 10800s)`. When the real peer starts, the demo
  reports "the peer has started afresh", which is untrue, and then comes up.

### Known gaps that could hurt a user, for the owner to decide
- **Mistyped keys can still fill an end, as in the ticket.** Packets take 1ms here. At 1s A states K3,
  K4 and K5 by mistake, and B states K6 by mistake and then K2. At 2s each end loses six packets, so
  the link goes down and comes back. At 5s all four typos are refused as `key_in_use`, and A is
  refused K2 as a fifth key. So A needs the other owner's help to make room, or has to take the link
  down. This is NOTES.md's open question.
- **Forcing out a new key can cost the old one too.** A states K2 at 1s, and B at 2s. At 2,010ms B is
  refused its removal, so it disables, removes K2 and enables. A confirms K2 at 2,040ms, and drops K1.
  The link stays down, though nobody removed K1.
- **A dead run's packet does the same,** if B restarts at 2,010ms with just K1. The link stays down
  until B states K2. The owner has decided to allow this.
- **Two recordings keep a signed link down for three hours.** Give each new end the first packet of an
  old, hourly run of its peer. Both wait until 10,800s, on a perfect network. Whoever replays them
  needs no key, and needn't block anything. The owner has decided to allow this too.

## 2027-01-07, of 930c8bc
A second review, of what the first left out. The setting is as above, but each packet takes 1ms.

### What I tried
All but the demo was from an outside program.
- 40,000 random histories of rate changes by both owners, some signed and changing keys too. They had
  intervals from 2us to 200 hours, 1 to 255 misses, and trips of up to 30 intervals. There was no
  alarm, and each settled on the right pace. Each also came back after loss, reordering and disabling.
- The longest interval with 255 misses, the least and greatest ids, and both ends of the clock.
  Nothing panicked. Refusing the dearest bad signature takes about 9us.
- Old and new runs alive together at both ends (bug 1), a leaked key that's used before it's replaced
  (bug 2), and a steady stream of recordings (bug 3).
- The demo, with extreme and bad intervals, itself for a peer, empty and huge datagrams, and a stall.

### Bugs
**1. If old and new runs overlap at both ends, the two that are left can ignore each other for good.**
That can happen in a failover, or an upgrade that starts the new process before it stops the old.
Every id is fresh, nothing is forged, and signing makes no difference.

1. Four ends start at time 0. A1 is joined to B1, and A2 to B2. All are up at 2ms.
2. At 1s the paths cross, so that A1 is joined to B2, and A2 to B1. All are up again at 1,280ms.
3. At 2s A1 and B1 stop, and A2 is joined to B2 again, with nothing lost from then on.

- Right: A2 and B2 report `silence`, and then come up, since they're two healthy ends on a perfect
  path (SPEC.md). README.md says that an end that's down always accepts a later packet of the peer's
  current run, and neither it nor NOTES.md says that runs mustn't overlap.
- Seen: both report `silence` at 2,256ms, and are still down after 24 hours, though every packet
  arrives and no `receive` fails. Disabling and enabling both doesn't help.

It needs no such neat crossing. I started a new run at each end of a live link, with random jitter,
and stopped the old ones a second or so later. If each packet reached one of the other side's runs at
random, 272 of 2,000 trials were still down an hour later. If it reached both, 4 were. None was if it
always reached the older, or always the newer, or if only one end overlapped.

**2. Two packets forged with a leaked key keep the link down even after that key is removed.**
1. At 1s, someone who has K1 takes each end's last packet, sets its serial number to 1,000,000,000,
   signs it again and delivers it. They do nothing more. Both ends report `silence` at 1,300ms.
2. The owners follow README.md's steps for a leaked key. A states K2 and disables at 5s, and removes
   K1 and enables at 5.1s. B does the same at 5.2s and 5.3s.

- Right: the link comes up. The outage in step 1 is fair, but README.md says that after those steps
  it "stays down until the two ends hold a key in common", and both now hold just K2.
- Seen: both are still down after 24 hours, with no report or failure to say why. It comes up at
  once if one end is made afresh, which README.md doesn't mention. If only A gets a forged packet,
  the link mends itself.

**3. Three recordings make an end that's down or disabled send a packet for each one that arrives.**
This is the least of the three. It needs no key, but does need recordings of three old runs, whose
receive intervals differ. Disable A at 1s. Take the first packets of three old runs of B, at 1s, 2s
and 3s intervals, and give them to A in turn, one each millisecond from 2s to 3s.

- Right: about 25 packets at most, which is the heartbeats and one extra in each 100ms. Rule 8 says
  "whatever arrives", and the owner's leave to take a straggler is an exception only to rule 6.
- Seen: A sends 1,013 packets in that second, to a peer that said it can take one in 100ms. An end
  that's down, with no peer running, sends 1,000 if the recordings say `disabled`. The proved limit
  lets this through, since it counts each as news of a new pace.

### Known gaps that could hurt a user, for the owner to decide
- **Repeated recordings keep a signed link down for as long as they last, at any rates.** The first
  review needed hourly runs, and a recording for each end. Here packets take 5ms, and only A gets the
  first packets of two old runs of B at 100ms, in turn, one every 5ms from before B starts. A wasn't
  seen up in five minutes, and the ends reported going down about 4,000 times. Three recordings did
  it at one every 20ms. The owner allows each straggler, but README.md's "turns back soon" suggests
  less harm than this.
- **The demo blames the peer for its own stall.** Suspend it for a second, and it reports that
  nothing was heard, though the peer's packets were waiting. README.md tells a program how to avoid
  that, but the demo, which callers will copy, doesn't do it.
