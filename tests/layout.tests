// The tests' own reading of the layouts that wire.stet and signing.stet document. It uses none of
// the package's constants or code, so that a slip there can't hide itself.
import sha256
import ./helpers { key }
import ./sides { Side, names }

// Places in a heartbeat, which is the whole of an unsigned packet.
pub const state_at = 1
pub const misses_at = 3
pub const sender_at = 4
pub const serial_at = 12
pub const echo_at = 20
pub const echoed_serial_at = 28
pub const send_interval_at = 36
pub const receive_interval_at = 44

// A stamp names a packet, by its sender's id and its serial number.
const stamp_size = 16

// Places in a signed packet. The newest key's signature comes first.
pub const key_count_at = 1
pub const heartbeat_at = 2
pub const signatures_at = 54
pub const older_signatures_at = 86

pub const signature_size = 32
const signed_version: u8 = 2

pub fn heartbeat_in(packet: [u8]) -> [u8] { packet[heartbeat_at..signatures_at] }

// A signed packet's own stamp, and the one that it echoes.
pub fn stamp_in(packet: [u8]) -> [u8] { heartbeat_in(packet)[sender_at..sender_at + stamp_size] }

pub fn echo_in(packet: [u8]) -> [u8] { heartbeat_in(packet)[echo_at..echo_at + stamp_size] }

pub fn signature_count(packet: [u8]) -> Int { (packet.size - signatures_at) / signature_size }

// The signature that this key would make in this place, if the packet were for `target`.
pub fn signature(packet: [u8], place: Int, target: Side, value: u8) -> [u8; signature_size] {
  covered = packet[..if place == 0 { signatures_at } else { older_signatures_at }]
  sender = names[1 - target]
  receiver = names[target]
  message = concat([[u8(sender.size)], sender, [u8(receiver.size)], receiver, covered])
  sha256.hmac_bytes(key(value), message)
}

// Signs a heartbeat for `target` with these keys, newest first.
pub fn signed(heartbeat: [u8], target: Side, values: [u8]) -> List<u8> {
  var packet = concat([[signed_version, u8(values.size)], heartbeat])
  for place, value in values { packet.extend(signature(packet, place, target, value)) }
  packet
}
