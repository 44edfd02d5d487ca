// The keys that an end holds. Only this module can read one, and all that it gives out is a
// fingerprint, a signature, or whether two things match, which it finds in constant time.
import codec
import sha256

pub const key_size = 32
pub const max_keys = 4

// The first four bytes of a key's SHA-256. It's for people to compare, and is too short to tell
// keys apart by.
pub data Fingerprint { bytes: [u8; 4] }

Fingerprint is Shown {
  fn text(self) -> Text { codec.hex(@bytes) }
}

// Why a key or a name was refused.
pub type BadSigning =
  | wrong_key_size(Int)
  | wrong_name_size(Int)
  | same_names
  | too_many_keys
  | unsigned_link

BadSigning is Shown {
  fn text(self) -> Text {
    match self {
      :wrong_key_size(size) => "a key has {key_size} bytes, and this has {size}"
      :wrong_name_size(size) => "a name has 1 to 255 bytes, and this has {size}"
      :same_names => "an end and its peer need different names"
      :too_many_keys => "an end holds at most {max_keys} keys, until its newest is confirmed"
      :unsigned_link => "a link that was made unsigned can't be given a key"
    }
  }
}

// Why a key couldn't be removed.
pub type BadRemoval = unsigned_link | key_not_held | only_key | key_in_use

BadRemoval is Shown {
  fn text(self) -> Text {
    match self {
      :unsigned_link => "a link that was made unsigned has no keys"
      :key_not_held => "this end holds no key with that fingerprint"
      :only_key => "an end's only key can't be removed"
      :key_in_use =>
        "the peer may be counting on that key, so the link would have to be disabled first"
    }
  }
}

// The bytes aren't marked `secret`. That would slow unsigned links too, by wiping what they free,
// and would stop their callers from copying a Link as they do now.
pub type Key { bytes: [u8; key_size], pub readonly fingerprint: Fingerprint }
  claim @fingerprint.bytes[..] == sha256.sha256_of(@bytes)[..4]

pub spec fn Key.has_bytes(self, bytes: [u8]) -> Bool { @bytes[..] == bytes }

pub spec fn Key.hmac(self, message: [u8]) -> [u8] { sha256.hmac_of(@bytes, message) }

pub fn Key.new(given: [u8]) -> Key fails BadSigning {
  claim succeeds == (given.size == 32)
  claim if succeeds { result.has_bytes(given) }

  if given.size != key_size { fail :wrong_key_size(given.size) }

  var bytes = [u8(0); key_size]
  bytes.copy_from(given)
  hash = sha256.sha256(bytes)
  Key { bytes, fingerprint: Fingerprint { bytes: [hash[0], hash[1], hash[2], hash[3]] } }
}

pub fn Key.sign(self, message: [u8]) -> [u8; 32] {
  claim result[..] == @hmac(message)

  sha256.hmac(@bytes, message).to_send()
}

pub fn Key.verifies(self, message: [u8], signature: [u8]) -> Bool {
  claim result == (signature == @hmac(message))

  sha256.verify(@bytes, message, signature)
}

pub fn Key.is_same(self, other: Key) -> Bool {
  claim result == (self == other)

  sha256.constant_time_eq(@bytes, other.bytes)
}

// Until the peer shows that it has turned to our newest key too, it may hold just one of the
// others. So we keep them all.
pub type Keyring {
  // Oldest first.
  pub readonly keys: List<Key>,

  // The first packet since the newest key last became so, until the peer confirms that key.
  pub readonly unconfirmed_serial: Size? = none,
}
  claim 1 <= @keys.size <= max_keys
  claim (@unconfirmed_serial is none) == (@keys.size == 1)
  claim every later in 0..@keys.size {
    every earlier in 0..later { @keys[earlier] != @keys[later] }
  }

// The stated key becomes the newest, and the others stay in their order.
pub spec fn is_key_proposal(before: Keyring, after: Keyring, key: Key, serial: Int) -> Bool {
  if key == before.newest() { return after == before }

  after.keys == before.keys.filter(held => held != key) + [key]
    and after.unconfirmed_serial is some(first)
    and first == serial
}

// The key in this place is gone, and the others stay in their order. If it was the newest, the one
// before it has to be confirmed from this packet on, unless it's alone.
pub spec fn is_key_removal(before: Keyring, after: Keyring, place: Int, serial: Int) -> Bool {
  0 <= place < before.keys.size
    and after.keys == before.keys[..place] + before.keys[place + 1..]
    and not after.keys.has(before.keys[place])
    and if after.unconfirmed_serial is some(first) {
      if place == before.keys.size - 1 {
        first == serial
      } else {
        first == before.unconfirmed_serial
      }
    }
}

pub fn Keyring.new(take key: Key) -> Keyring { Keyring { keys: [key] } }

pub fn Keyring.newest(self) -> read Key { @keys[@keys.size - 1] }

pub fn Keyring.fingerprints(self) -> List<Fingerprint> { @keys.map(key => key.fingerprint) }

pub fn Keyring.is_newest(self, key: Key) -> Bool { @newest().is_same(key) }

// If two keys share the fingerprint, this is the newer one's place.
pub fn Keyring.find(self, fingerprint: Fingerprint) -> Size? {
  @keys.find_last_where(key => key.fingerprint == fingerprint)
}

pub fn Keyring.has_room_for(self, key: Key) -> Bool {
  @keys.size < max_keys or @keys.any(held => held.is_same(key))
}

// Makes a key the newest, even if it's already held.
pub fn Keyring.propose(edit self, take key: Key, next_serial: Size) {
  proved require @has_room_for(key) and not @is_newest(key)

  claim is_key_proposal(old self, self, key, next_serial)

  if @keys.find_where(held => held.is_same(key)) is some(place) { _ = @keys.remove(place) }
  @keys.push(key)
  @unconfirmed_serial = next_serial
}

// If the newest key goes, the one before it is as if it had just been stated.
pub fn Keyring.remove(edit self, place: Size, next_serial: Size) {
  proved require place < @keys.size and @keys.size > 1

  claim is_key_removal(old self, self, place, next_serial)

  _ = @keys.remove(place)
  if place == @keys.size { @unconfirmed_serial = next_serial }
  if @keys.size == 1 { @unconfirmed_serial = none }
}

pub fn Keyring.confirm(edit self) {
  claim @keys == [(old self).newest()]

  @keys.remove_range(0, @keys.size - 1)
  @unconfirmed_serial = none
}
