// What we know of the peer, and so whom we listen to.
//
// The peer has a new id each time that it starts, and the packets of its old runs may still arrive.
// So we remember the last packet that we accepted, and the last one from the run before that.
import ./signing { Front, Signer }
import ./wire { Packet, Stamp, State }

// The last packet that we accepted, and how far our own numbers had got by then. On a signed link,
// its front lets us check it again when our keys have changed.
pub data Heard { packet: Packet, at: MonotonicTime, next_serial: Size, front: Front? = none }

// The same, for the run that we heard before the present one.
pub data Former {
  stamp: Stamp,
  next_serial: Size,
  front: Front?,

  // Whether another run has echoed a packet that we sent after last hearing this one. Until then,
  // the present one may be the straggler. If the two were alive together, even a run that was
  // outlived may turn out to be the one that's left.
  was_outlived: Bool = false,
}

pub type Peer {
  pub readonly heard: Heard? = none,
  pub readonly former: Former? = none,

  // When a removal left us unable to tell `heard` from a forgery, until we accept another packet.
  // It's probably genuine, so we still ignore most of what it overtook, but we no longer count on
  // it.
  pub readonly doubted_at: MonotonicTime? = none,
}

// Our own end, as a packet finds it.
pub data Listener { id: u64, state: State, next_serial: Size }

// What to do with a packet: go by it, only give its sender something to echo, or neither.
pub type Verdict = accept | answer | ignore

// Whether a packet echoes the one that we numbered `serial`, or a later one of ours.
pub fn Listener.is_echoed(self, packet: Packet, serial: Size) -> Bool {
  // The comparison is quicker if all three numbers have one type.
  packet.echo is some(echo)
    and echo.sender == @id
    and u64(serial) <= echo.serial < u64(@next_serial)
}

// Whether a packet echoes one that we never sent.
fn Listener.is_impersonated(self, packet: Packet) -> Bool {
  packet.echo is some(echo) and echo.sender == @id and echo.serial >= @next_serial
}

pub fn Peer.new() -> Peer { Peer {} }

// Decides what to do with a packet whose signature, if it needs one, has passed.
pub fn Peer.judge(self, packet: Packet, us: Listener) -> Verdict {
  if packet.stamp.sender == us.id { return :ignore }
  heard = @heard else return :accept
  if packet.stamp.follows(heard.packet.stamp) { return :accept }

  // Whoever has heard a packet that we sent after the peer's last one has outlived that peer. A
  // straggler from one of the peer's earlier runs can't show this, so it can't upset a live link.
  if us.is_echoed(packet, heard.next_serial) { return :accept }

  // With no link to protect, we listen to any run that may be the peer. If not, two ends that each
  // remembered a dead run would ignore each other forever.
  is_open = us.state is :down | :disabled
  if packet.stamp.sender != heard.packet.stamp.sender {
    if @is_left_behind(packet.stamp, us.state) { return :ignore }
    return if is_open { :accept } else { :answer }
  }

  // That leaves the present run's duplicates and overtaken packets. But if what overtook a packet
  // is in doubt, a forgery may be shutting the real peer out.
  if @doubted_at is none or packet.stamp == heard.packet.stamp { return :ignore }

  // If the peer is going by a forgery too, it won't echo a real packet of ours until we've taken
  // one of its own.
  if is_open and us.is_impersonated(packet) { :accept } else { :answer }
}

// Whether a packet is from the former run, and we've moved on from it. While we're down, we take a
// later packet even from a run that was outlived, since its successor may have stopped first.
fn Peer.is_left_behind(self, stamp: Stamp, state: State) -> Bool {
  @former is some(former)
    and stamp.sender == former.stamp.sender
    and (not stamp.follows(former.stamp) or (former.was_outlived and state != :down))
}

// Turns to a packet that `judge` has accepted.
pub fn Peer.hear(edit self, packet: Packet, at: MonotonicTime, us: Listener) {
  if @heard is some(last) and packet.stamp.sender != last.packet.stamp.sender {
    @former = Former { stamp: last.packet.stamp, next_serial: last.next_serial, front: last.front }
  }

  if edit @former is some(former) and us.is_echoed(packet, former.next_serial) {
    former.was_outlived = true
  }

  @heard = Heard { packet, at, next_serial: us.next_serial }
  @doubted_at = none
}

// Keeps the front of the packet that we've just heard, on a signed link. It isn't an argument of
// `hear`, since copying even an absent one slowed unsigned links by a tenth.
pub fn Peer.keep_front(edit self, front: Front) {
  if edit @heard is some(heard) { heard.front = front }
}

// For when a key has been removed. It may have leaked, so we stop counting on any packet that the
// keys which are left don't vouch for.
pub fn Peer.doubt_unvouched(edit self, signer: Signer, now: MonotonicTime) {
  is_doubtful = @heard is some(heard) and not is_vouched_for(heard.front, signer)
  @doubted_at = if is_doubtful { now } else { none }
  @forget_unvouched_former(signer)
}

// For when a key has gone in any way. A forger who had it could have given the real peer's id any
// number.
pub fn Peer.forget_unvouched_former(edit self, signer: Signer) {
  if @former is some(former) and not is_vouched_for(former.front, signer) { @former = none }
}

fn is_vouched_for(front: Front?, signer: Signer) -> Bool {
  front is some(bytes) and signer.vouches_for(bytes)
}
