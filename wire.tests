import codec

const sample = Packet {
  stamp: Stamp { sender: 0x0102_0304_0506_0708, serial: 9 },
  echo: Stamp { sender: 0xa1a2_a3a4_a5a6_a7a8, serial: 256 },
  state: :connecting,
  timed_out: false,
  rates: Rates { send_interval: 50ms, receive_interval: 1s, misses: 3 },
}

test "the layout is the documented one" {
  header = "01010103"
  stamp = "01020304050607080000000000000009"
  echo = "a1a2a3a4a5a6a7a80000000000000100"
  intervals = "000000000000c35000000000000f4240"
  expect codec.hex(encode(sample)) == "{header}{stamp}{echo}{intervals}"
  expect decode(encode(sample)) == sample

  lost = Packet { ..sample, echo: none, state: :down, timed_out: true }
  expect codec.hex(encode(lost)) == "01000203{stamp}{"00".repeat(16)}{intervals}"
}

fn sample_with(at: Size, replacement: [u8]) -> [u8; packet_size] {
  var bytes = encode(sample)
  bytes[at..at + replacement.size].copy_from(replacement)
  bytes
}

test "bytes that aren't a heartbeat are refused, with the reason" {
  expect decode([]) fails :wrong_size(0)
  expect decode(encode(sample)[..51]) fails :wrong_size(51)
  expect decode(concat([encode(sample), "x"])) fails :wrong_size(53)
  expect decode(sample_with(0, [2])) fails :unknown_version(2)
  expect decode(sample_with(1, [4])) fails :unknown_state(4)
  expect decode(sample_with(2, [5])) fails :unknown_flags(5)
  expect decode(sample_with(3, [0])) fails :bad_rates
}

test "an interval that's out of range is refused" {
  micros: u64 = each(0, 1, (1 << 52) + 1, 1 << 62, 0xffff_ffff_ffff_ffff)
  expect decode(sample_with(each(36, 44), micros.be_bytes())) fails :bad_rates
}

expect "{BadPacket.wrong_size(5)}" == "a heartbeat has 52 bytes, and this has 5"
