import codec
import ./timing { Rates }
import ./wire { Stamp }

const sample = Packet {
  stamp: Stamp { sender: 0x0102_0304_0506_0708, serial: 9 },
  echo: Stamp { sender: 0xa1a2_a3a4_a5a6_a7a8, serial: 256 },
  state: :connecting,
  timed_out: false,
  rates: Rates { send_interval: 50ms, receive_interval: 1s, misses: 3 },
}

fn east() -> Signer { Signer.new([u8(1); 32], "east", "north") }

fn north() -> Signer { Signer.new([u8(1); 32], "north", "east") }

// The signatures were worked out from the documented layout, by Python's hmac.
test "the signed layout is the documented one" {
  heartbeat = codec.hex(wire.encode(sample))
  signature = "2b2aabb4329f16cd65bce8f5080e57ae3c0d057e87429d7c948a9482b4308c10"
  expect codec.hex(east().encode(sample)) == "0201{heartbeat}{signature}"
  expect north().decode(east().encode(sample))
    == Arrival { packet: sample, shares_newest_key: true }

  var signer = east()
  for value in [u8(2), 3] { signer.keyring.propose(Key.new([value; 32]), 0) }
  third = "f52067f3a671721302bf5e2bdbe3ee65b1ccb09083a93611aa07af3f6ac4062f"
  first = "e9d1f83f1fd2b54949acc026892935ca07b7a704b24f6afa3faeeed2c2912c73"
  second = "bb0ed94f3de05c3b7f4425906f7fd9cb2992b65aa3f2df714a7554ac24f61783"
  expect codec.hex(signer.encode(sample)) == "0203{heartbeat}{third}{first}{second}"
  expect north().decode(signer.encode(sample)) == Arrival { packet: sample }
}

test "bytes that aren't the peer's signed heartbeat are refused, with the reason" {
  expect north().decode([]) fails :wrong_size(0)
  expect north().decode([u8(0xa5); 52]) fails :unknown_version(0xa5)
  expect north().decode(wire.encode(sample)) fails :unsigned
  expect north().decode(north().encode(sample)) fails :bad_signature
  expect north().decode(east().encode(sample)[..each(1..86)]) fails :bad_signature
  expect north().decode(concat([east().encode(sample), [u8(0); 32]])) fails :bad_signature
}

test "a good signature doesn't excuse a bad heartbeat" {
  var bytes = east().encode(sample)
  bytes[3] = 4
  bytes[54..].copy_from(east().keyring
    .newest()
    .sign(concat([[4], "east", [5], "north", bytes[..54]])))
  expect north().decode(bytes) fails :unknown_state(4)
}

expect max_packet_size == 182
