// A packet, and its bytes. Numbers are big-endian, and intervals are in microseconds.
//
//   0  version     4  sender's id       20  echoed id        36  send interval
//   1  state      12  serial number     28  echoed serial    44  receive interval
//   2  flags
//   3  misses
import ./timing { Interval, Misses, Rates }

pub const packet_size = 52

const version: u8 = 1
const has_echo_flag: u8 = 1
const timed_out_flag: u8 = 2

// An end is `connecting` while it hears a peer that has yet to show that it hears this end.
pub table State | code: u8 {
  down          | 0
  connecting    | 1
  up            | 2
  disabled      | 3
}

// Names one packet. Each end numbers its packets from 0.
pub data Stamp { sender: u64, serial: u64 }

// Whether this names a later packet of the same run.
pub fn Stamp.follows(self, earlier: Stamp) -> Bool {
  @sender == earlier.sender and @serial > earlier.serial
}

pub data Packet {
  stamp: Stamp,

  // The last packet that the sender accepted. Only an end that hears its peer can know this.
  echo: Stamp?,
  state: State,

  // Whether the sender is down because it stopped hearing its peer.
  timed_out: Bool,

  // The send interval is the longer of the sender's own and the one that its peer last asked for.
  rates: Rates,
}

// Why some bytes were refused.
pub type BadPacket =
  | wrong_size(Int)
  | unknown_version(u8)
  | unknown_state(u8)
  | unknown_flags(u8)
  | bad_rates

  // Only a signed end fails with these.
  | unsigned
  | bad_signature

BadPacket is Shown {
  fn text(self) -> Text {
    match self {
      :wrong_size(size) => "a heartbeat has {packet_size} bytes, and this has {size}"
      :unknown_version(number) => "the heartbeat has version {number}, and not {version}"
      :unknown_state(code) => "the heartbeat has the unknown state {code}"
      :unknown_flags(flags) => "the heartbeat has the unknown flags {flags}"
      :bad_rates => "the heartbeat has an interval or a count of misses that's out of range"
      :unsigned => "the heartbeat isn't signed"
      :bad_signature => "the heartbeat wasn't signed by our peer, for us, with a key that we hold"
    }
  }
}

pub fn encode(packet: Packet) -> [u8; packet_size] {
  claim decode(result) == packet

  var bytes = [u8(0); packet_size]
  bytes[0] = version
  bytes[1] = packet.state.code
  if packet.timed_out { bytes[2] |= timed_out_flag }
  bytes[3] = u8(packet.rates.misses)
  bytes.store_be64(4, packet.stamp.sender)
  bytes.store_be64(12, packet.stamp.serial)
  if packet.echo is some(echo) {
    bytes[2] |= has_echo_flag
    bytes.store_be64(20, echo.sender)
    bytes.store_be64(28, echo.serial)
  }

  bytes.store_be64(36, u64(packet.rates.send_interval.micros()))
  bytes.store_be64(44, u64(packet.rates.receive_interval.micros()))
  bytes
}

// Whether bytes follow the layout above, with each number in its range.
pub spec fn is_well_formed(bytes: [u8]) -> Bool {
  bytes.size == 52
    and bytes[0] == 1
    and bytes[1] <= 3
    and bytes[2] <= 3
    and bytes[3] >= 1
    and 2 <= bytes.load_be64(36) <= 1 << 52
    and 2 <= bytes.load_be64(44) <= 1 << 52
}

pub fn decode(bytes: [u8]) -> Packet fails BadPacket {
  claim never panics
  claim succeeds == is_well_formed(bytes)

  if bytes.size != packet_size { fail :wrong_size(bytes.size) }
  if bytes[0] != version { fail :unknown_version(bytes[0]) }
  state = State.all.first_where(each => each.code == bytes[1]) else fail :unknown_state(bytes[1])
  flags = bytes[2]
  if flags & ~(has_echo_flag | timed_out_flag) != 0 { fail :unknown_flags(flags) }

  Packet {
    stamp: read_stamp(bytes, 4),
    echo: if flags & has_echo_flag != 0 { read_stamp(bytes, 20) } else { none },
    state,
    timed_out: flags & timed_out_flag != 0,
    rates: Rates {
      send_interval: to_interval(bytes.load_be64(36)) else fail :bad_rates,
      receive_interval: to_interval(bytes.load_be64(44)) else fail :bad_rates,
      misses: Misses.of(bytes[3]) else fail :bad_rates,
    },
  }
}

fn read_stamp(bytes: [u8], at: Size) -> Stamp {
  Stamp { sender: bytes.load_be64(at), serial: bytes.load_be64(at + 8) }
}

fn to_interval(micros: u64) -> Interval? {
  Interval.of(try Duration.checked_from_micros(try Int.of(micros)))
}

// This is only here for its proof: every packet is accepted, and reads back as it was written.
pub fn reads_back(packet: Packet) -> Bool {
  claim succeeds and result

  decode(encode(packet)) == packet
}
