// Why no changes of key, by either owner and in any order, make an end refuse a packet that it
// would have accepted.
part of proved

// What a signed end is made with.
pub data Terms { key: [u8; 32], name: Name, peer_name: Name } where name != peer_name

pub fn Terms.for_peer(self) -> Terms { Terms { key: @key, name: @peer_name, peer_name: @name } }

pub fn new_link(start: Start, terms: Terms?) -> Link {
  claim succeeds

  given = terms else return Link.new(start.id, start.rates, start.now)
  Link.new_signed(start.id, start.rates, start.now, given.key, given.name, given.peer_name)
}

// Whether the two ends' newest keys differ, and yet give this packet the same HMAC. Nobody can find
// such keys, but nobody can prove that either, so the network never delivers such a packet.
fn has_collision(end: End, peer: End, serial: Size) -> Bool {
  proved require serial < peer.packets.size and is_in_step(peer, end)

  ours = end.link.signer?.keyring.newest() else return false
  signer = peer.signers[serial] else return false
  theirs = signer.keyring.newest()
  message = signing.message(signer.name, signer.peer_name, peer.datagrams[serial][..54])
  ours != theirs and ours.verifies(message, theirs.sign(message))
}

fn set_key(edit end: End, peer: End, now: MonotonicTime, key: [u8]) {
  proved require is_in_step(end, peer) and is_in_step(peer, end)

  claim is_in_step(end, peer)
  claim is_in_step(peer, end)

  _ = end.link.set_key(key, now) catch _ {}
}

// The invariant, for the packets that go in one direction.
spec fn are_keys_in_step(sender: End, receiver: End) -> Bool {
  sender.datagrams.size == sender.packets.size
    and sender.signers.size == sender.packets.size
    and sender.link.signer?.name == receiver.link.signer?.peer_name
    and (if sender.link.signer is some(signer) { shares_key(signer, receiver) })
    and every serial, packet in sender.packets {
      is_recorded(sender, serial, packet)
        and if serial > last_heard(receiver) and sender.signers[serial] is some(signer) {
          shares_key(signer, receiver) and keeps_newest(sender, serial, signer)
        }
    }
}

spec fn is_recorded(sender: End, serial: Int, packet: Packet) -> Bool {
  bytes = sender.datagrams.get(serial) else return false
  signer = sender.signers.get(serial) else return false
  heartbeat = sender.link.heartbeat_in(bytes)
  wire.is_well_formed(heartbeat)
    and wire.decode(heartbeat) returns decoded
    and decoded == packet
    and signer?.name == sender.link.signer?.name
    and signer?.peer_name == sender.link.signer?.peer_name
    and if signer is some(then) { then.has_signed(bytes) }
}

spec fn shares_key(signer: Signer, receiver: End) -> Bool {
  any key in signer.keyring.keys { receiver.link.keys().has(key) }
}

// A packet that the receiver has yet to accept may make it drop all but that packet's newest key.
// So the sender still holds that key, and has signed with it ever since. It can't have confirmed
// another, since that takes an echo of a later packet.
spec fn keeps_newest(sender: End, serial: Int, signer: Signer) -> Bool {
  key = signer.keyring.newest()
  now = sender.link.signer?.keyring else return false
  now.keys.has(key)
    and (if now.unconfirmed_serial is some(first) and serial >= first { key == now.newest() })
    and every later, other in sender.signers {
      if later >= serial and other is some(then) { then.keyring.keys.has(key) }
    }
}
