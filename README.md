# heartbeats

This package tells a program whether its peer is alive, and whether traffic flows both ways. The two
agree on how often to send each other small packets, called heartbeats, and each reports the link
down when those stop. They can change that rate on a live link without a false alarm. They can also
sign their packets, and change keys while the link is up. It works like BFD (RFC 5880), but has its
own packets, so it can't talk to a BFD router.

A `Link` is one of the two ends. It does no input or output itself. You pass in packets, times and
random numbers, and it returns the packets to send and the changes that happened.

## A first program
Make a project, and add this package to it:

    stet new watcher tool empty
    cd watcher
    stet add PATH/TO/THIS/FOLDER local/heartbeats

Put this in src/main.stet. It joins two ends in memory, and then lets one fall silent.

```stet
import local/heartbeats { Link, Rates }

fn random_number() -> u64 { Random.bytes(8).load_be64(0) }

// Carries the packet that's due from one end to the other, as a network would.
fn pass(edit from: Link, edit to: Link, name: Str, now: MonotonicTime) {
  packet = from.tick(now, random_number()).packet else return
  for change in to.receive(packet, now) {
    Console.print("{name} is {change.after.state}: {change.diagnosis}")
  }
}

fn main() {
  now = Clock.monotonic()
  rates = Rates { send_interval: 100ms, receive_interval: 100ms, misses: 3 }
  var a = Link.new(random_number(), rates, now), b = Link.new(random_number(), rates, now)

  // Three packets bring both ends up.
  pass(edit a, edit b, "b", now)
  pass(edit b, edit a, "a", now)
  pass(edit a, edit b, "b", now)

  // A second later, a has heard nothing more. A tick reports changes too.
  for change in a.tick(now + 1s, random_number()).changes {
    Console.print("a is {change.after.state} after {change.at - now}: {change.diagnosis.name}")
  }
}
```

Then `stet run src/main.stet` prints:

```text
b is connecting: we hear the peer, but it hasn't shown that it hears us
a is up: traffic flows both ways
b is up: traffic flows both ways
a is down after 300ms: silence
```

A real program loops. It calls `tick`, acts on the changes and sends the packet. Then it waits for a
datagram until `next_tick()`, and passes any that comes to `receive`. demo/main.stet does that over
UDP. Build it in this folder, and start two, in two terminals:

    stet build demo/main.stet -o tmp/demo
    tmp/demo --port 4001 --peer 4002 --for 20s
    tmp/demo --port 4002 --peer 4001 --for 5s --then 500ms

To have them sign, make a key with `head -c 32 /dev/urandom > tmp/key`, and give both
`--key tmp/key`. Each end's name is its port.

## Words that this page uses
- An end's **owner** is the program that calls it, or whoever runs that. The owner **states** its
  rates and keys.
- A **run** is one life of an end, from when it's made until its program stops. Each run has its own
  random id, so a peer that restarts is a new run.
- An end **accepts** a packet when it takes it as its peer's latest word. Each packet **echoes** the
  last one that its sender accepted, which is how an end learns that it's heard. An echo of a packet
  that carried new rates or a new key can **confirm** them.
- A packet is **overtaken** if a later one from the same run was accepted first.
- A **straggler** is a packet from an old run that arrives late, or that someone recorded and
  replays.
- A **pace** is the interval and the number of allowed misses for one direction of the link.
- **News** is a change in an end's own state, rates or keys, or in its pace while it's connecting or
  up. It's sent at once, without waiting for the next heartbeat.
- An **answer** is an early heartbeat that an end sends because of a packet that arrived, such as
  the first from a peer that has restarted.
- After a key is removed, the last accepted packet is **in doubt** if the keys that are left can't
  show that it was genuine. It may have been forged with the removed key.

## The calls
| Call | What it does |
|-|-|
| `Link.new(id, rates, now)` | Makes an end that's down. Use a fresh random id each time. |
| `Link.new_signed(id, rates, now, key, name, peer_name)` | Makes an end that signs. It fails with `BadSigning` on a bad key or names. |
| `tick(now, random)` | Returns any changes, and a packet if one is due. That's 52 bytes, or if it's signed, up to `max_packet_size`, which is 182. |
| `next_tick()` | Says when to tick. Ask again after every call that edits the link. |
| `receive(bytes, now)` | Takes a packet, and returns any changes. It fails with `BadPacket` on garbage, and on a signed link, on any packet that the peer didn't sign for us. |
| `set_rates(rates, now)` | States new rates, and returns any changes. |
| `set_key(key, now)` | States a key, and returns any changes. It fails with `BadSigning` on a fifth key, a key of the wrong size or an unsigned link. |
| `remove_key(fingerprint, now)` | Removes a key, and returns any changes. It fails with `BadRemoval`: `key_not_held`, `only_key`, `unsigned_link`, or `key_in_use` if a live link may depend on it. |
| `disable(now)`, `enable(now)` | Takes the link down on purpose and tells the peer, or undoes that. |
| `state()` | Returns `:down`, `:connecting`, `:up` or `:disabled`. |
| `status()` | Returns the state, the `outgoing` and `incoming` pace, any unconfirmed rates, and the fingerprints of the `keys` held, oldest first. Each pace has a `detection_time()`. A status prints as one line. |
| `deadline()` | Says when the link goes down if nothing more is heard. |

A `Change` has a time, the status before and after, and a diagnosis that says why. One packet makes
at most one change. If there are several reasons, the diagnosis is for the state, or else for the
key, or else for the rates.

| New state | Diagnoses |
|-|-|
| connecting | `peer_heard`. A link that stays here works in just one direction, toward us. |
| up | `both_ways_confirmed` |
| down | `silence`, `peer_cannot_hear_us`, `peer_restarted`, `peer_disabled`, `peer_went_down`, `enabled` |
| disabled | `disabled` |
| the same | `rates_proposed`, `rates_confirmed`, `peer_stated_rates`, `key_proposed`, `key_confirmed`, `key_removed` |

## What to expect
- Each direction's agreed interval is the longer of the sender's `send_interval` and the receiver's
  `receive_interval`. Its detection time is that interval times the sender's `misses`. A packet that
  arrives exactly at the deadline is too late.
- Heartbeats leave after 75% to 90% of the interval, as the random number decides. They're never
  later, since that would bring down a healthy link that allows one miss.
- News goes out at once. If an end stays down or disabled and is asked for a new pace, it gives that
  as an answer. It sends at most one answer in each of its own `send_interval`s, and other changes
  of pace wait for the next heartbeat.
- A link that's connecting or up answers a packet from an unknown id, so a peer that restarts
  doesn't wait by its old run's rates. If nothing is lost or straggles in, the link is back within
  our own `send_interval`, plus two of the new run's agreed intervals (three in one rare case, which
  NOTES.md describes), plus the packets' trips. On a signed link, the peer may restart with any key
  that we hold.
- Old and new runs may overlap, at either end or both, though the link can go up and down while they
  do. Once one run is left at each end, and nothing is lost or replayed, they come up by themselves.
  That takes at most the longest detection time of a run that stopped, plus two of their own agreed
  intervals, plus six trips. With everything at 100ms and three misses, that's half a second and the
  trips.
- An interval is from 2us to about 142 years, and misses are from 1 to 255. `Rates` panics on any
  other, so check settings with `Interval.of` and `Misses.of`.
- Times are monotonic. One that's earlier than a time already passed in counts as that later time.
  If your program can stall, pass in the packets that waited, with the times at which they arrived,
  before you tick. Otherwise the stall looks like silence.
- The transport may lose, repeat, delay and reorder packets. Unsigned ones have no checksum, so
  there it has to keep out damaged and forged ones, and those from anyone but the peer. wire.stet
  has their layout. On a signed link, a late copy fails as `bad_signature` if we've since dropped
  its keys.

## Signing
An end is signed or unsigned for life. A key is exactly 32 bytes, which should be random. The two
names are 1 to 255 bytes each, and differ, and the peer gives them the other way round. A signature
is only good from the named sender to the named receiver, so many links can share a key, as long as
no two have the same pair of names.

An end holds one to four keys, and signs each packet with all of them, by HMAC-SHA-256. It takes a
packet that the peer signed with any of them. Any other changes nothing, and fails as `unsigned`, as
`bad_signature` or as garbage. An unsigned end refuses signed packets as garbage. signing.stet has
the exact layout. Packets aren't encrypted.

A key is named by its fingerprint, which is the first four bytes of its SHA-256. That prints as hex,
such as `72cd6e84`.

### Replacing a key
1. Make a new key, and get it to both owners.
2. One owner calls `set_key` with it. That end reports `key_proposed`, and lists both keys.
3. The other does the same, however much later.
4. Each end reports `key_confirmed`, and then lists just the new key. Now the old one can be thrown
   away. Until then it's still good, so a key that has leaked can still be used to forge.

If the ends don't confirm, compare the last fingerprints that they list. A mistyped key leaves the
link up on the old one, but is good until it's gone, and takes one of the four places. So:
1. Find its fingerprint in `status().keys`, and call `remove_key` with that. The end reports
   `key_removed`.
2. State the right key, unless it's now the newest.

To withdraw a change, state the old key again.

If an end has stated the new key and restarts before step 4, make it with the old key, and state the
new one straight away. The peer may hold just one of the two, and could hold either.

### Removing a key
The key goes at once, and the others keep their order. If two share the fingerprint, the newer goes.
If it was the newest, the one before it is confirmed as if it had just been stated, unless it's left
alone. A removed key may be stated again.

While the link is connecting or up, a key that the peer may be counting on is refused as
`key_in_use`, since removing it could bring the link down. That's the key that the link runs on, and
any that the peer may have just confirmed. If the link came up while both ends held several keys, it
can be any of ours from then, even a mistyped one. After a start or a forced removal, it can be any
key at all, until the peer shows that it has heard us. NOTES.md has the exact terms.

An end that's down or disabled may remove any key but its last. So to force a removal, call
`disable`, remove the key and call `enable`. The link then stays down until the two ends hold a key
in common.

### If a key leaks
Each owner states a new key, calls `disable`, removes the leaked one if it's still held, and calls
`enable`. Disable even if the key isn't in use, since a link that's up may be going by a forgery.

Once both have done so, the link comes up, whatever was forged with the old key. If packets were
lost meanwhile, that may take as long again as has passed since the first removal. That's because an
end whose last packet is in doubt can't tell whether the pace that it was asked for was forged. So
until it hears the peer, it repeats the news of the removal, at gaps that grow from its own
`send_interval` to that pace. A peer that really is slow gets a few extra packets.

## Limits
- An end that's down or disabled can take a straggler for its peer, if it's from a run that the end
  never heard, has forgotten or doesn't yet know to be over. One that's down can also take a later
  packet of a run that's over. Once the stragglers stop, it turns back soon after it hears the real
  peer, unless the peer is waiting on a dead run too. That happens if both take stragglers at once,
  or if a new run takes one while its peer is still waiting on the old run. Then they wait until one
  gives up on its dead run, which is three hours if both were hourly with three misses.
- Signing doesn't stop that. A recording of a real packet is still a straggler, so an end that's
  down or disabled may take it while it holds a key that signed it. It acts on it as on any other
  packet, and so may even confirm a key that the peer's present run doesn't have.
- Recordings that are repeated can keep a link from coming up for as long as they last, at any
  rates. Whoever replays them needs no key, and needn't block anything. Each change of state that
  they cause is reported, and sent to the peer at once.
- Forcing out a new key can make the peer drop the old one. If both owners had stated the new key, a
  packet that's already in flight may confirm it there. The link then stays down until an owner
  states a key that the other holds.
- If both owners remove a leaked key without disabling, two ends that are up on forged packets can
  stay so, without hearing each other, until a forged deadline comes or either owner disables and
  enables.
- An end can't allow for a restart or a forced removal of the peer's that it has yet to hear of. Nor
  can a new run that's only connecting, on a late packet that was meant for the old one. Removals
  just then can leave the two with no key in common.
- The demo reports its own stall as the peer's silence, since it ticks before it reads what waited.
- Stet marks its SHA-256 and HMAC as experimental, since no cryptographer has read them, and none
  has read the signed layout either. A key that's dropped or removed isn't wiped from memory.
- Don't use a fixed id. If both ends restart with their old ids while packets are in flight, they
  can ignore each other until one has sent as many packets as its old run did.
- A new run may report silence once, if it's timing by a late copy of an old packet.

## What's proved
`stet prove` checks what follows for every input. proved.stet says where to find each proof.

These hold for any one end, whatever packets arrive:
- It's up only while the last packet that it accepted echoes one that it sent since it last went
  down.
- Its heartbeats slow down only when the peer has confirmed that, or asked for it.
- Silence brings it down at exactly the agreed interval times the allowed misses, and at no other
  time.
- Every change of status is reported, with a diagnosis that fits what the call or the packet showed.
- If it's ticked when it asks, it sends news and answers at once, and each other heartbeat by 90% of
  the interval. Its packets give its real state and rates.
- Apart from news, it sends at most one early packet, plus one for each of its own send intervals
  that passes. If that interval changes, the shortest counts.
- Garbage fails and changes nothing. A packet that isn't accepted never puts off the deadline, and
  never changes the status, though the call may find that the deadline has come.

These hold for a signed end:
- It signs each packet with every key that it holds, and takes only what was signed from its peer's
  name to its own, with one of those keys.
- An altered packet either fails or does just what the true one does, so long as its only good
  signatures are those of the true one.
- It drops its older keys only when an accepted packet confirms the newest.
- A removal takes just the key that was named. That key then signs nothing and gets nothing
  accepted, unless it's stated again. A key or a removal that's refused changes nothing.

These hold for two ends that don't restart, on a network that may lose, repeat, delay and reorder
packets. Both are unsigned, or both were made with the same key and each other's names. Their owners
may state any rates and keys, and may try to remove any key while their own end is connecting or up.
- However the rates change, neither goes by a longer interval than the other expects.
- If one is up, the other really has accepted a packet that it sent since it last went down.
- Duplicates and overtaken packets are never accepted, and every other packet that arrives is.
- Signed ends always have a key in common.
- Two new ends are up after three packets, if they take turns and nothing is lost or delayed.

These hold for two unsigned ends that may restart, on the same network:
- If one is up, a run of the other really has accepted a packet that it sent since it last went
  down.
- A link that's connecting or up is neither changed nor kept alive by a packet that was sent before
  the last one it accepted, whichever of the peer's runs sent it.
- `peer_restarted` is only reported for a later packet from another of the peer's runs, and an end
  that's down or disabled always accepts a later packet of the current run.
- If the peer restarts while we're connecting or up, both ends are up within one of the new run's
  agreed intervals. This assumes that our deadline is at least that far off, that packets get
  through with no delay, and that no packet has earned an answer within our own send interval.

The proofs have limits of their own:
- Those for two ends assume that no packet is forged or damaged, that no id is used again, and that
  each end has one run at a time. They allow an end that's down or disabled to take a straggler.
- They don't cover a signed link once an end has restarted, or has removed a key while down or
  disabled. Either can leave no key in common.
- They don't make your program tick on time or send the packets.
- Times stop at `MonotonicTime.distant_future()`, and the exact timing stops with them.
- They assume two things of HMAC-SHA-256: that nobody can make a key's signature without the key,
  and that the two ends' newest keys, if they differ, never give one packet the same signature.

## What's only tested
- A link comes up despite delay and loss, settles on new rates, and recovers from trouble.
- Changing rates or keys sets off no alarm in real time, while delays vary by under a tenth of the
  interval and fewer packets in a row are lost than the allowed misses.
- The link is back as soon as this page says after any other restart, after runs have overlapped,
  and after just one end took a straggler. Signed ends are back as soon as unsigned ones, with any
  key that's held.
- No end gives up on a running peer after a restart, while no packet is lost or repeated.
- The link comes up once both owners have removed a leaked key, whatever was forged with it.
- No more keys are refused as in use than NOTES.md says, so one that's mistyped on a link that's up
  can be removed.
- Removals are still safe once a link is back from restarts or forced removals, and between ends
  that were made with different keys.
- A diagnosis names what really happened at the other end. That's only proved for `peer_restarted`.
- No packet, status, change or failure holds a key.
- A signed end starts with the rates that it was made with, and one end can restart with its old id.
- Each field is where the layout says, `random` sets the jitter, and another package can print a
  status. The demo works, and the first program above prints what's shown.

`stet test --scripts` runs these, as plain examples or on a simulated network with generated faults.
There, every deadline, every gap between packets and every diagnosis is compared with what the
owners really stated and did. The generated tests of overlapping runs and leaked keys only check how
the link ends up.

Two things are checked as the program runs, and panic if they fail: that the numbers in a `Rates`
are in range, and that an end's count of packets doesn't pass 2^56.
