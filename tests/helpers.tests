// Helpers for tests that pass packets between two ends by hand.
import heartbeats { Change, Diagnosis, Fingerprint, Interval, Link, Rates }
import sha256

pub fn at(elapsed: Duration) -> MonotonicTime { MonotonicTime.distant_past() + 1h + elapsed }

pub fn rates_of(interval: Interval) -> Rates {
  Rates { send_interval: interval, receive_interval: interval }
}

// The key whose bytes all have this value.
pub fn key(value: u8) -> [u8; 32] { [value; 32] }

pub fn fingerprint(value: u8) -> Fingerprint {
  hash = sha256.sha256(key(value))
  Fingerprint { bytes: [hash[0], hash[1], hash[2], hash[3]] }
}

// Two keys that both have the fingerprint 93613343.
pub const twin_keys: List<List<u8>> =
  [u32(50_323), 54_260].map(n => concat([[u8(0); 28], n.be_bytes()]))

pub fn fingerprints(link: Link) -> List<Text> { link.status().keys.map(each => "{each}") }

// Takes the packet that's due at this time.
pub fn send(edit link: Link, time: Duration) -> List<u8> {
  link.tick(at(time), 0).packet else panic("no packet is due at {time}")
}

pub fn with_bit_flipped(packet: [u8], bit: Int) -> List<u8> {
  var bytes = copy packet
  bytes[bit / 8] ^= u8(1) << (bit % 8)
  bytes
}

pub fn diagnoses(changes: [Change]) -> List<Diagnosis> { changes.map(change => change.diagnosis) }

pub fn timed_diagnoses(changes: [Change]) -> List<(Duration, Diagnosis)> {
  changes.map(change => (change.at - at(0s), change.diagnosis))
}

pub fn deliver(edit link: Link, packet: [u8], time: Duration) -> List<Diagnosis> {
  diagnoses(link.receive(packet, at(time)))
}

// Carries the packet that's due from one end to the other, with no delay.
pub fn carry(edit from: Link, edit to: Link, time: Duration) -> List<Diagnosis> {
  deliver(edit to, send(edit from, time), time)
}

pub data Ends { a: Link, b: Link }

pub fn new_ends(a: Rates = rates_of(100ms), b: Rates = rates_of(100ms)) -> Ends {
  Ends { a: Link.new(1, a, at(0s)), b: Link.new(2, b, at(0s)) }
}

// Two ends that came up at time 0, and have no news left to send.
pub fn up_ends(a: Rates = rates_of(100ms), b: Rates = rates_of(100ms)) -> Ends {
  var ends = new_ends(a, b)
  for _ in 0..2 {
    _ = carry(edit ends.a, edit ends.b, 0s)
    _ = carry(edit ends.b, edit ends.a, 0s)
  }

  ends
}
