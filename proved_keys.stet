// Why no keys that are stated or removed, by either owner and in any order, make an end refuse a
// packet that it would have accepted.
part of proved_two_ends

// What a signed end is made with.
pub data Terms { key: [u8; 32], name: Name, peer_name: Name } where name != peer_name

pub fn Terms.for_peer(self) -> Terms { Terms { key: @key, name: @peer_name, peer_name: @name } }

pub fn new_link(start: Start, terms: Terms?) -> Link {
  claim succeeds

  given = terms else return Link.new(start.id, start.rates, start.now)
  Link.new_signed(start.id, start.rates, start.now, given.key, given.name, given.peer_name)
}

// Whether the two ends' newest keys differ, and yet give this packet the same HMAC. Nobody can find
// such keys, but nobody can prove that either, so the network never delivers such a packet.
fn has_collision(end: End, peer: End, serial: Size) -> Bool {
  proved require serial < peer.packets.size and is_in_step(peer, end)

  ours = end.link.signer?.keyring.newest() else return false
  signer = peer.signers[serial] else return false
  theirs = signer.keyring.newest()
  message = signing.message(signer.name, signer.peer_name, peer.datagrams[serial][..54])
  ours != theirs and ours.verifies(message, theirs.sign(message))
}

fn set_key(edit end: End, peer: End, now: MonotonicTime, key: [u8]) {
  proved require is_in_step(end, peer) and is_in_step(peer, end)

  claim is_in_step(end, peer)
  claim is_in_step(peer, end)

  _ = end.link.set_key(key, now) catch _ {}

  // Stating a key loses none, so the one that both ends kept is still kept.
  prove every held in (old end).link.keys() { end.link.keys().has(held) }
  prove every held in (old end).link.keys() {
    if keeps(old end, last_heard(peer), held) { keeps(end, last_heard(peer), held) }
  }
}

// An end that's down or disabled may remove any key, even the last that the peer has too. So here
// an owner only tries while its end is connecting or up.
fn remove_key(edit end: End, peer: End, now: MonotonicTime, fingerprint: Fingerprint) {
  proved require is_in_step(end, peer) and is_in_step(peer, end)

  claim is_in_step(end, peer)
  claim is_in_step(peer, end)

  deadline = end.link.deadline() else return
  if max(end.link.clock, now) < deadline {
    _ = end.link.remove_key(fingerprint, now) catch _ {}
  }
}

// The invariant, for the packets that go in one direction.
spec fn are_keys_in_step(sender: End, receiver: End) -> Bool {
  sender.datagrams.size == sender.packets.size
    and sender.signers.size == sender.packets.size
    and sender.link.signer?.name == receiver.link.signer?.peer_name
    and (if sender.link.signer is not none { keep_one_key(sender, receiver) })
    and remembers_newest(sender, receiver)
    and every serial, packet in sender.packets {
      is_recorded(sender, serial, packet)
        and if sender.signers[serial] is some(signer) {
          offers_newest(sender, serial, signer)
            and if serial > last_heard(receiver) and may_confirm(receiver, packet, signer) {
              keeps(sender, serial, signer.keyring.newest())
            }
        }
    }
}

spec fn is_recorded(sender: End, serial: Int, packet: Packet) -> Bool {
  bytes = sender.datagrams.get(serial) else return false
  signer = sender.signers.get(serial) else return false
  heartbeat = sender.link.heartbeat_in(bytes)
  wire.is_well_formed(heartbeat)
    and wire.decode(heartbeat) returns decoded
    and decoded == packet
    and signer?.name == sender.link.signer?.name
    and signer?.peer_name == sender.link.signer?.peer_name
    and if signer is some(then) { then.has_signed(bytes) }
}

// The end holds this key, would refuse to remove it, and has signed each later packet with it.
spec fn keeps(end: End, serial: Int, key: Key) -> Bool {
  end.link.keys().has(key)
    and (end.link.peer.heard is none or end.link.reliance.keys.has(key))
    and every later, signer in end.signers {
      if later > serial and signer is some(then) { then.keyring.keys.has(key) }
    }
}

// There's a key that both ends keep, and that signs every packet which either has yet to accept.
spec fn keep_one_key(end: End, peer: End) -> Bool {
  any key in end.link.keys() {
    keeps(end, last_heard(peer), key) and keeps(peer, last_heard(end), key)
  }
}

// Whether this packet would make the receiver drop all but the packet's newest key.
spec fn may_confirm(receiver: End, packet: Packet, signer: Signer) -> Bool {
  receiver.link.signer?.keyring is some(ours)
    and ours.unconfirmed_serial is some(first)
    and echoed(packet) >= first
    and ours.newest() == signer.keyring.newest()
}

// Each packet whose echo could confirm our newest key had that key for its newest.
spec fn offers_newest(sender: End, serial: Int, signer: Signer) -> Bool {
  now = sender.link.signer?.keyring else return false
  if now.unconfirmed_serial is some(first) and serial >= first {
    signer.keyring.newest() == now.newest()
  }
}

// The receiver can still tell which key was newest in the last packet that it accepted.
spec fn remembers_newest(sender: End, receiver: End) -> Bool {
  signer = sender.signers.get(last_heard(receiver)) else return true
  if signer is some(then) {
    receiver.link.peer.heard?.front is some(front)
      and is_signed_at(front, 0, then.keyring.newest(), then.name, then.peer_name)
  }
}
