// What signing.stet's claims hold its code to. One that's named `f_spec` says what `f` has to give.
//
// These spell out the layout's numbers, and share no constant or helper with the code. Keep them
// so, however alike a pair looks, or one slip would change both.
part of signing

// Whether bytes follow the signed layout, whatever their heartbeat and their signatures. `decode`
// tests this in two steps: the version, and then `has_layout`.
pub spec fn is_laid_out(bytes: [u8]) -> Bool {
  bytes.size >= 2 and bytes[0] == 2 and 1 <= bytes[1] <= 4 and bytes.size == 54 + 32 * bytes[1]
}

pub spec fn message_spec(sender: Name, receiver: Name, signed: [u8]) -> [u8] {
  [u8(sender.size)] + sender + [u8(receiver.size)] + receiver + signed
}

// Whether this key made the signature in this place. The newest key's is in place 0. It's for
// `is_signed_as_newest` and `is_signed_as_older`, and the rest are built on it.
pub spec fn is_signed_at(bytes: [u8], place: Int, key: Key, sender: Name, receiver: Name) -> Bool {
  opaque

  at = 54 + 32 * place
  0 <= place
    and at + 32 <= bytes.size
    and bytes[at..at + 32] == key.hmac(message_spec(sender, receiver, bytes[..min(at, 86)]))
}

// Whether we signed these bytes for our peer, with each key that we hold. That's true of whatever
// `encode` returns.
pub spec fn Signer.has_signed(self, bytes: [u8]) -> Bool {
  keys = @keyring.keys
  is_laid_out(bytes)
    and bytes[1] == keys.size
    and is_signed_at(bytes, 0, @keyring.newest(), @name, @peer_name)
    and every place in 1..keys.size {
      is_signed_at(bytes, place, keys[place - 1], @name, @peer_name)
    }
}

// Whether our peer signed these bytes for us, with any key that we hold. `decode` refuses all
// others.
pub spec fn Signer.is_from_peer(self, bytes: [u8]) -> Bool {
  is_laid_out(bytes) and any key in @keyring.keys {
    any place in 0..Int(bytes[1]) { is_signed_at(bytes, place, key, @peer_name, @name) }
  }
}

// Whether our peer signed these bytes for us with this key.
pub spec fn Signer.is_signed_with_spec(self, key: Key, bytes: [u8]) -> Bool {
  is_laid_out(bytes)
    and any place in 0..Int(bytes[1]) { is_signed_at(bytes, place, key, @peer_name, @name) }
}

// Whether our newest key signed these bytes as the peer's newest. It's for Arrival's field.
pub spec fn Signer.shares_newest_key_spec(self, bytes: [u8]) -> Bool {
  is_signed_at(bytes, 0, @keyring.newest(), @peer_name, @name)
}

// Whether any key that we hold signed these bytes as the peer's newest.
pub spec fn Signer.vouches_for_spec(self, bytes: [u8]) -> Bool {
  any key in @keyring.keys { is_signed_at(bytes, 0, key, @peer_name, @name) }
}

// Whether only the last signature could get these bytes accepted, and it signs all before it.
pub spec fn Signer.is_undamaged_spec(self, bytes: [u8]) -> Bool {
  is_laid_out(bytes)
    and (bytes[1] == 1
      or bytes[1] == 2
        and every key in @keyring.keys { not is_signed_at(bytes, 0, key, @peer_name, @name) })
}
