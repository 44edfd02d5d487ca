// A signed packet, and its bytes. With n keys it has 54 + 32n of them, so at most 182.
//
//    0  version, which is 2
//    1  n, from 1 to 4
//    2  the heartbeat: all 52 bytes of an unsigned packet (wire.stet)
//   54  the newest key's signature, of bytes 0 to 53
//   86  each older key's signature, of bytes 0 to 85, oldest first
//
// A signature is all 32 bytes of the HMAC-SHA-256 of: one byte for the size of the sender's name,
// that name, one byte for the size of the receiver's name, that name, and then the bytes that it
// signs. The names themselves aren't sent.
//
// A key shows that it's the sender's newest by signing in that place. The older keys sign that
// signature too. If they didn't, anyone could damage it, and so keep a key from being confirmed by
// a packet that's still accepted.
//
// signing_spec.stet says all this again, as the terms that the claims here use.
part signing_spec

import ./keyring { BadSigning, Key, Keyring, max_keys }
import ./wire { BadPacket, Packet }

const version: u8 = 2
const heartbeat_at = 2
const newest_at = heartbeat_at + wire.packet_size
const signature_size = 32
const older_at = newest_at + signature_size

pub const max_packet_size = newest_at + max_keys * signature_size

// What's signed has one byte for the size.
pub type Name = List<u8> where 1 <= it.size <= 255

// A signed packet as far as its newest key's signature. That's the one signature which nobody can
// damage unnoticed, so it's all that is worth keeping to check again.
pub type Front = [u8; older_at]

pub data Signer { name: Name, peer_name: Name, keyring: Keyring }

// A packet, and whether it shows that its sender's newest key is our newest too. That's as of the
// call that decoded it.
pub data Arrival { packet: Packet, shares_newest_key: Bool = false }

pub fn Signer.new(key: [u8], name: [u8], peer_name: [u8]) -> Signer fails BadSigning {
  keyring = Keyring.new(Key.new(key))

  // With one name for both, an end's own packets would pass for its peer's.
  signer = Signer { name: to_name(name), peer_name: to_name(peer_name), keyring }
  if name == peer_name { fail :same_names }
  signer
}

fn to_name(bytes: [u8]) -> Name fails BadSigning {
  if not (1 <= bytes.size <= 255) { fail :wrong_name_size(bytes.size) }
  copy bytes
}

// What a key signs, to say that these bytes are from the sender to the receiver.
pub fn message(sender: Name, receiver: Name, signed: [u8]) -> List<u8> {
  claim result == message_spec(sender, receiver, signed)

  concat([[u8(sender.size)], sender, [u8(receiver.size)], receiver, signed])
}

pub fn Signer.encode(self, packet: Packet) -> List<u8> {
  claim @has_signed(result)
  claim result[2..54] == wire.encode(packet)[..]

  keys = @keyring.keys
  var bytes: List<u8> = [version, u8(keys.size)]
  bytes.extend(wire.encode(packet))
  bytes.extend(@keyring.newest().sign(message(@name, @peer_name, bytes)))

  for_older = message(@name, @peer_name, bytes)
  for key in keys[..keys.size - 1] { bytes.extend(key.sign(for_older)) }
  bytes
}

// Nothing in a signed packet's heartbeat is read until its signature has been checked.
pub fn Signer.decode(self, bytes: [u8]) -> Arrival fails BadPacket {
  claim succeeds == (@is_from_peer(bytes) and wire.is_well_formed(bytes[2..54]))
  claim if succeeds { result.packet == wire.decode(bytes[2..54]) }
  claim if succeeds { result.shares_newest_key == @shares_newest_key_spec(bytes) }
  claim if wire.is_well_formed(bytes) { fails :unsigned }
  claim if is_laid_out(bytes) and not @is_from_peer(bytes) { fails :bad_signature }

  if bytes.first() != version {
    _ = wire.decode(bytes)
    fail :unsigned
  }

  if not has_layout(bytes) { fail :bad_signature }
  shares_newest_key = @is_signed_as_newest(@keyring.newest(), bytes)
  is_signed = shares_newest_key or @keyring.keys.any(key => @is_signed_with(key, bytes))
  if not is_signed { fail :bad_signature }
  Arrival { packet: wire.decode(bytes[heartbeat_at..newest_at]), shares_newest_key }
}

pub fn front_of(bytes: [u8]) -> Front {
  proved require is_laid_out(bytes)

  claim result[..] == bytes[..86]

  var front = [u8(0); older_at]
  front.copy_from(bytes[..older_at])
  front
}

// Whether a packet that passed did so by a signature that covers all of its others. If not, anyone
// may have damaged one of them, so we can't conclude that the peer lacks a key.
pub fn Signer.is_undamaged(self, bytes: [u8]) -> Bool {
  proved require is_laid_out(bytes)

  claim result == @is_undamaged_spec(bytes)

  bytes[1] == 1 or (bytes[1] == 2 and not @vouches_for(bytes))
}

fn has_layout(bytes: [u8]) -> Bool {
  older_at <= bytes.size <= max_packet_size
    and bytes.size == newest_at + Int(bytes[1]) * signature_size
}

// Whether the peer signed a packet with this key, in any place.
pub fn Signer.is_signed_with(self, key: Key, bytes: [u8]) -> Bool {
  proved require is_laid_out(bytes)

  claim result == @is_signed_with_spec(key, bytes)

  @is_signed_as_newest(key, bytes) or @is_signed_as_older(key, bytes)
}

// Whether we hold the key that signed a packet as the peer's newest. Its front is enough.
pub fn Signer.vouches_for(self, bytes: [u8]) -> Bool {
  proved require bytes.size >= older_at

  claim result == @vouches_for_spec(bytes)

  @keyring.keys.any(key => @is_signed_as_newest(key, bytes))
}

pub fn Signer.is_signed_as_newest(self, key: Key, bytes: [u8]) -> Bool {
  proved require bytes.size >= older_at

  claim result == is_signed_at(bytes, 0, key, @peer_name, @name)

  key.verifies(message(@peer_name, @name, bytes[..newest_at]), bytes[newest_at..older_at])
}

fn Signer.is_signed_as_older(self, key: Key, bytes: [u8]) -> Bool {
  proved require has_layout(bytes)

  claim result
    == any place in 1..Int(bytes[1]) { is_signed_at(bytes, place, key, @peer_name, @name) }

  signed = message(@peer_name, @name, bytes[..older_at])
  for place in 1..Int(bytes[1]) {
    at = newest_at + place * signature_size
    if key.verifies(signed, bytes[at..at + signature_size]) { return true }
  }

  false
}
