# heartbeats

Lets two peers agree on heartbeat rates, confirm that traffic flows both ways, and change those
rates on a live link without false alarms. It works like BFD, but has its own packets. A link can
sign them, and change its keys while it's up.

A `Link` is one end. It does no input or output: you pass in packets, times and random numbers, and
it returns packets to send and the changes that happened.

## Using it

    stet add PATH/TO/THIS/FOLDER local/heartbeats

This joins two ends in memory, and then lets one fall silent.

```stet
import local/heartbeats { Link, Rates }

fn random_number() -> u64 { Random.bytes(8).load_be64(0) }

fn pass(edit from: Link, edit to: Link, name: Str, now: MonotonicTime) {
  tick = from.tick(now, random_number())
  for change in tick.changes { Console.print("the peer of {name}: {change.diagnosis}") }
  packet = tick.packet else return
  for change in to.receive(packet, now) {
    Console.print("{name} is {change.after.state}: {change.diagnosis}")
  }
}

fn main() {
  now = Clock.monotonic()
  rates = Rates { send_interval: 100ms, receive_interval: 100ms, misses: 3 }
  var a = Link.new(random_number(), rates, now), b = Link.new(random_number(), rates, now)

  pass(edit a, edit b, "b", now)  // b is connecting
  pass(edit b, edit a, "a", now)  // a is up
  pass(edit a, edit b, "b", now)  // b is up

  for change in a.tick(now + 1s, random_number()).changes {
    Console.print("a is {change.after.state} after {change.at - now}")  // a is down after 300ms
  }
}
```

A real program loops: call `tick`, send its packet, and wait for a datagram until `next_tick()`.
demo/main.stet does that over UDP. Build it, and start two, in two terminals:

    stet build demo/main.stet -o tmp/demo
    tmp/demo --port 4001 --peer 4002 --for 20s
    tmp/demo --port 4002 --peer 4001 --for 5s --then 500ms

To have them sign, make a key with `head -c 32 /dev/urandom > tmp/key`, and give both
`--key tmp/key`. Each end's name is its port.

| Call | What it does |
|-|-|
| `Link.new(id, rates, now)` | Makes an end that's down. Use a fresh random id each time. |
| `Link.new_signed(id, rates, now, key, name, peer_name)` | The same, for an end that signs. Fails with `BadSigning` on a bad key or names. |
| `tick(now, random)` | Returns any changes, and a packet if one is due. That's 52 bytes, or if it's signed, up to `max_packet_size`, which is 182. |
| `next_tick()` | Says when to tick. Ask again after every call that edits the link. |
| `receive(bytes, now)` | Takes a packet, and returns any changes. Fails with `BadPacket` on garbage, and on a signed link, on any packet that the peer didn't sign for us. |
| `set_rates(rates, now)` | States new rates, and returns any changes. |
| `set_key(key, now)` | States a key, and returns any changes. Fails with `BadSigning` on a fifth key, a key of the wrong size or an unsigned link. |
| `remove_key(fingerprint, now)` | Removes a key, and returns any changes. Fails with `BadRemoval`: `key_not_held`, `only_key`, `unsigned_link`, or `key_in_use` if a live link may depend on it. |
| `disable(now)`, `enable(now)` | Takes the link down on purpose and tells the peer, or undoes that. |
| `state()` | `:down`, `:connecting`, `:up` or `:disabled`. |
| `status()` | The state, the `outgoing` and `incoming` pace, any unconfirmed rates, and the fingerprints of the `keys` held, oldest first. Each pace has a `detection_time()`. A status prints as one line. |
| `deadline()` | When the link goes down if nothing more is heard. |

A `Change` has a time, the status before and after, and a diagnosis. One packet makes at most one
change. The diagnosis for the state outranks the key's, which outranks the rates'.

| New state | Diagnoses |
|-|-|
| connecting | `peer_heard`. A link that stays here works in just one direction, toward us. |
| up | `both_ways_confirmed` |
| down | `silence`, `peer_cannot_hear_us`, `peer_restarted`, `peer_disabled`, `peer_went_down`, `enabled` |
| disabled | `disabled` |
| the same | `rates_proposed`, `rates_confirmed`, `peer_stated_rates`, `key_proposed`, `key_confirmed`, `key_removed` |

## Signing
An end is signed or unsigned for life. A key is exactly 32 bytes, which should be random. The two
names are 1 to 255 bytes each, and differ, and the peer gives them the other way round. A signature
is only good from the named sender to the named receiver, so many links can share a key, as long as
no two have the same pair of names.

An end holds one to four keys, and signs each packet with all of them, by HMAC-SHA-256. It takes a
packet that the peer signed with any of them. Any other changes nothing, and fails as `unsigned`, as
`bad_signature` or as garbage. An unsigned end refuses signed packets as garbage. signing.stet has the
exact layout. Packets aren't encrypted.

A fingerprint is the first four bytes of a key's SHA-256, and prints as hex, such as `72cd6e84`.

### Replacing a key
1. Make a new key, and get it to both owners.
2. One owner calls `set_key` with it. That end reports `key_proposed`, and lists both keys.
3. The other does the same, however much later.
4. Each end reports `key_confirmed`, and then lists just the new key. Now the old one can be thrown
   away. Until then it's still good, so a key that has leaked can still be used to forge.

If the ends don't confirm, compare the last fingerprints that they list. A mistyped key leaves the
link up on the old one, but is good until it's gone, and takes one of the four places. So:
1. Find its fingerprint in `status().keys`, and call `remove_key` with that. The end reports
   `key_removed`.
2. State the right key, unless it's now the newest.

To withdraw a change, state the old key again.

If an end has stated the new key and restarts before step 4, make it with the old key, and state the
new one straight away. The peer may hold just one of the two, and could hold either.

### Removing a key
The key goes at once, and the others keep their order. If two share the fingerprint, the newer goes.
If it was the newest, the one before it is confirmed as if it had just been stated, unless it's left
alone. A removed key may be stated again.

While the link is connecting or up, a key that the peer may be counting on is refused as
`key_in_use`, since removing it could bring the link down. That's the key that the link runs on, and
any that the peer may have just confirmed. If the link came up while both ends held several keys, it
can be any of ours from then, even a mistyped one. After a start or a forced removal, it can be any
key at all, until the peer shows that it has heard us. NOTES.md has the exact terms.

An end that's down or disabled may remove any key but its last. So to force a removal, `disable`,
remove it and `enable`. The link then stays down until the two ends hold a key in common.

### If a key leaks
Each owner states a new key, calls `disable`, removes the leaked one if it's still held, and calls
`enable`. Disable even if the key isn't in use, since a link that's up may be going by a forgery.

Once both have done so, the link comes up, whatever was forged with the old key. If packets were
lost meanwhile, that may take as long again as has passed since the first removal. An end can't tell
whether the pace that it was last asked for was forged, so until it hears the peer it repeats its
news, at gaps that grow from its own `send_interval` to that pace.

## What to expect
- Each direction's interval is the longer of the sender's `send_interval` and the receiver's
  `receive_interval`. Its detection time is that interval times the sender's `misses`. A packet that
  arrives exactly at the deadline is too late.
- Heartbeats leave after 75% to 90% of the interval. A new state, new rates, or a stated or removed
  key go out at once. So does a new pace that the peer asked for, but while the end stays down or
  disabled, at most one does in each of its own `send_interval`s. Others wait for the next heartbeat.
- A link that's connecting or up answers a packet from an unknown id with an early heartbeat, at most
  once in its own `send_interval`. So a peer that restarts doesn't wait by its old run's rates. If
  nothing is lost or straggles in, the link is back within that interval, plus two of the new run's
  agreed intervals (three in one rare case, which NOTES.md describes), plus the packets' trips. On a
  signed link, the peer may restart with any key that we hold.
- Old and new runs may overlap, at either end or both, though the link can flap while they do. Once
  one run is left at each end, and nothing is lost or replayed, they come up by themselves. That takes
  at most the longest detection time of a run that stopped, plus two of their own agreed intervals,
  plus six trips. With everything at 100ms and three misses, that's half a second and the trips.
- An interval is from 2us to about 142 years, and misses from 1 to 255. `Rates` panics on any other,
  so check settings with `Interval.of` and `Misses.of`.
- Times are monotonic. One that's earlier than a time already passed in counts as that later time.
  If your program can stall, pass in the packets that waited, with the times at which they arrived,
  before you tick. Otherwise the stall looks like silence.
- The transport may lose, repeat, delay and reorder packets. Unsigned ones have no checksum, so there
  it has to keep out damaged and forged ones, and those from anyone but the peer. wire.stet has their
  layout. On a signed link, a late copy fails as `bad_signature` if we've since dropped its keys.

## Limits
- An end that's down or disabled can take a straggler for its peer, if it's from a run that the end
  never heard, has forgotten or doesn't yet know to be over. One that's down can also take a later
  packet of a run that's over. Once the stragglers stop, it turns back soon after it hears the real
  peer, unless the peer is timing a dead run too, as when both take stragglers at once. Then they wait
  until one gives up on its dead run: three hours, if both were hourly with three misses.
- Signing doesn't stop that. A recording of a real packet is still a straggler, so an end that's down
  or disabled may take it while it holds a key that signed it. It acts on it as on any other packet,
  and so may even confirm a key that the peer's present run doesn't have.
- Recordings that are repeated can keep a link from coming up for as long as they last, at any rates.
  Whoever replays them needs no key, and needn't block anything. Each change of state that they cause
  is reported, and sent to the peer at once.
- Forcing out a new key can make the peer drop the old one. If both owners had stated the new key, a
  packet that's already in flight may confirm it there. The link then stays down until an owner states
  a key that the other holds.
- If both owners remove a leaked key without disabling, two ends that are up on forged packets can
  stay so, without hearing each other, until a forged deadline comes or either owner disables and
  enables.
- An end can't allow for a restart or a forced removal of the peer's that it has yet to hear of. Nor
  can a new run that's only connecting, on a late packet that was meant for the old one. Removals just
  then can leave the two with no key in common.
- The demo reports its own stall as the peer's silence, since it ticks before it reads what waited.
- Stet marks its SHA-256 and HMAC as experimental, since no cryptographer has read them, and none has
  read the signed layout either. A key that's dropped or removed isn't wiped from memory.
- Don't use a fixed id. If both ends restart with their old ids while packets are in flight, they can
  ignore each other until one has sent as many packets as its old run did.
- A new run may report silence once, if it's timing by a late copy of an old packet.

## What's proved
For one end, signed or not, whatever packets it's given (heartbeats.stet, rules.stet,
proved_rates.stet and proved_answers.stet):
- It's up only while the peer's last accepted packet echoes one that it sent since it last went down.
- Its sending slows down only to an interval that the peer has just confirmed, or just asked for.
- New rates are confirmed by the first accepted packet that echoes one which carried them.
- Of the rates that its owner has stated, from the last confirmed ones on, it goes by exactly the
  shortest send interval and the longest receive interval. Each direction's agreed interval is the
  longer of that and what the last accepted packet said.
- Its deadline is exactly the agreed interval times the misses after the last accepted packet. The
  first call that succeeds at or after the deadline reports silence, as of the deadline, and no other
  call does.
- A tick sends news and answers at once. Otherwise it sends nothing in the first 75% of an interval,
  and always sends after 90%, each rounded down to a microsecond. That's the agreed interval, unless
  the end is down or disabled and its last packet gave a shorter one, or it's repeating the news of a
  removal. A tick sends or reports something just when the time from `next_tick` has come.
- The changes that a call returns lead from the old status to the new one with no gaps. Each
  diagnosis fits the states that it's between, and names what the call or the packet showed.
- Each packet that it sends has its real state and stated rates, with the send interval raised to
  what the peer can receive, and says whether it has timed out. The next is due within that interval.
- It accepts the peer's later packets, and any whose echo shows a restart. It accepts another id
  without that echo only while it's down or disabled, and doesn't know the packet to be old. In those
  states, if a removal has put the last packet in doubt, it also accepts an earlier one that echoes a
  packet which it never sent. No other packet changes its status or its deadline.
- A packet that it doesn't accept earns an answer if it would have when disabled, or if the packet was
  overtaken by one that's in doubt. One that it accepts earns an answer if the end stays down or
  disabled, with a pace that it has yet to give. No other does, and none within its own send interval
  of another.
- Apart from news of its own state, rates or keys, or a new pace while it's connecting or up, it sends
  at most one early packet, plus one for each of its own send intervals that passes. If that interval
  changes, the shortest counts. A packet in the first 75% of that interval always counts as early.
- Every packet reads back as it was written. `receive` fails for just those bytes that have a wrong
  size, version, state or flag, or rates out of range, or on a signed link no good signature, and then
  changes nothing.

For one signed end (the same files, keyring.stet, signing.stet, reliance.stet and
proved_forgery.stet):
- It's made, and takes a stated key, just when the key and the names are within the limits above. A
  key that's refused changes nothing. It stays signed, under the same names.
- Each packet that it sends is signed for its peer with every key that it holds. A signature is good
  just if it's the HMAC that the layout gives, from the peer to this end, under a key that it holds.
  No two pairs of names give the same message to sign.
- Bytes whose good signatures all come from one of the peer's packets either fail, or do exactly what
  that packet does.
- A stated key becomes the newest, is reported and is news, unless it was the newest already.
- A packet makes it drop its other keys just when it's accepted, is signed with its newest key in the
  newest's place, and echoes one that it sent since that key last became the newest. That's reported
  as `key_confirmed`, unless the state moves too.
- A removal takes just the newest key that has the fingerprint, leaves the others in order, is
  reported and is news. No call but `set_key` brings a key back, so until then the removed key signs
  none of its packets and gets none accepted.
- A removal is refused, with the reason, just if the end is unsigned, the key isn't held or is the
  only one, or the link is connecting or up and has noted the key as in use. That changes nothing.
  Noting the right keys is another matter: see "Where the proofs stop".
- A removal puts the last accepted packet in doubt just if the end doesn't then hold the key that
  signed it as the peer's newest, until it accepts another. That this mends the link is only tested.
- Its status lists the fingerprints of the keys that it holds, oldest first.

For two ends with different ids that don't restart (proved.stet and proved_keys.stet). Both are
unsigned, or both were made with the same key and each other's names. The owners may state any rates
and keys at any time, but only try to remove a key while their own end is connecting or up. The
network may lose, repeat, delay and reorder packets in any way:
- Neither ever goes by a longer sending interval than the other expects.
- The interval that each expects comes from the two owners' stated rates, and nothing else.
- If one is up, the other really has accepted a packet that it sent since it last went down.
- A duplicate or an overtaken packet is never accepted, and every other packet is. So no change of
  keys costs a packet, and signed ends always have a key in common.
- Two new ends are both up after three packets, if they take turns and nothing is lost or delayed.

On that network, for two unsigned ends that may restart, with a new id each time
(proved_restarts.stet):
- If one is up, a run of the other really has accepted a packet that it sent since it last went down.
- A link that's connecting or up is neither changed nor kept alive by a packet that was sent before
  the last one it accepted, whichever of the peer's runs sent it.
- In any state, an end ignores the duplicates and overtaken packets of the last two runs that it has
  heard. If it reported a restart between the two, it ignores every packet of the older one, unless
  it's down.
- An end that's down or disabled always accepts a later packet of the peer's current run.
- `peer_restarted` is only reported for a later packet, from another of the peer's runs.

For an unsigned end that's connecting or up, when its peer restarts with a new id
(proved_answers.stet):
- Whatever the old run's rates, both ends are up within one of the new run's agreed intervals, if the
  old run's deadline is at least that far off, packets get through with no delay, and no packet has
  earned an answer within the end's own send interval.

Where the proofs stop:
- Those for two ends assume that no packet is forged or damaged, and that no id is used again.
- They allow an end that's down or disabled to take a straggler for its peer (see Limits).
- They don't cover a signed link once an end has restarted, or has removed a key while down or
  disabled. Either can leave no key in common.
- They have one run of each end at a time.
- They don't make the caller tick on time or send the packets.
- Times stop at `MonotonicTime.distant_future()`, and the exact timing stops with them.
- Two things are assumed of HMAC-SHA-256: that nobody can make a key's signature without the key, and
  that the two ends' newest keys, if they differ, never give one packet the same signature.

## What's only tested
- That a signed end starts with the rates that it was made with.
- That a link comes up despite delay and loss, settles on new rates, and recovers from trouble and
  from restarts.
- How soon it's back after any other restart, and after just one end took a straggler for its peer.
- That the link comes up after runs have overlapped, and how soon.
- That the link comes up once both owners have removed a leaked key, whatever was forged with it.
- That signed ends recover from restarts, and just as soon as unsigned ones, with any key that's held.
- That no more keys are noted as in use than NOTES.md says, so that a key which is mistyped on a link
  that's up can be removed.
- That removals are still safe once a link is back from restarts, or from removals while it was down,
  and between ends that were made with different keys.
- That no packet, status, change or failure holds a key, and that another package can print a status
  (test/outside.sh).
- That changing rates, or stating or removing keys, sets off no alarm in real time, while delays vary
  by under a tenth of the interval and fewer packets in a row are lost than the allowed misses.
- That no end gives up on a running peer after a restart, while no packet is lost or repeated.
- That what one end's packet says and what the other concludes add up to the real cause, for the
  diagnoses other than `peer_restarted`.
- One end's restart with the same id again, where each field is in a heartbeat, how `random` sets the
  jitter, and the demo.

These run as plain examples, or on a simulated network with generated faults (tests/). There, every
deadline, every gap between packets and every diagnosis is compared with what the owners really
stated and did, through restarts too. The tests of overlapping runs and leaked keys only check how
the link ends up.

Two things are checked at run time, and panic: a `Rates` with a number out of range, and an end's
count of packets passing 2^56.
