// Our own rates, while they change.
//
// Until the peer echoes a packet that carried the new rates, it may be going by those, by the last
// ones that it confirmed, or by any that were stated in between. So we keep to rates that are safe
// against all of them.
import ./timing { Rates }

pub type Negotiation {
  // What our owner last said.
  pub readonly stated: Rates,

  // What we go by.
  pub readonly in_force: Rates,

  // The first packet to carry the stated rates, until the peer confirms them.
  pub readonly unconfirmed_serial: Size?,
}
  claim is_safe(@in_force, @stated)
  claim if @unconfirmed_serial is none { @in_force == @stated }

// Whether an end that goes by `in_force` keeps all the promises in `stated`: it sends as often,
// waits as long, and counts on no more patience from the peer.
pub spec fn is_safe(in_force: Rates, stated: Rates) -> Bool {
  in_force.send_interval <= stated.send_interval
    and in_force.receive_interval >= stated.receive_interval
    and in_force.misses <= stated.misses
}

// Stating new rates keeps every promise, old and new, and gives away no more than that takes: each
// rate in force is either the one that was, or the new one.
pub spec fn is_proposal(
  before: Negotiation,
  after: Negotiation,
  rates: Rates,
  serial: Int,
) -> Bool {
  if rates == before.stated { return after == before }

  was = before.in_force
  now = after.in_force
  after.stated == rates
    and after.unconfirmed_serial is some(first)
    and first == serial
    and is_safe(now, was)
    and is_safe(now, rates)
    and (now.send_interval == was.send_interval or now.send_interval == rates.send_interval)
    and (now.receive_interval == was.receive_interval
      or now.receive_interval == rates.receive_interval)
    and (now.misses == was.misses or now.misses == rates.misses)
}

// The first rates need no confirmation, since the peer can't have heard any others.
pub fn Negotiation.new(rates: Rates) -> Negotiation {
  Negotiation { stated: rates, in_force: rates, unconfirmed_serial: none }
}

pub fn Negotiation.propose(edit self, rates: Rates, next_serial: Size) {
  claim is_proposal(old self, self, rates, next_serial)

  if rates == @stated { return }
  @stated = rates
  @in_force = Rates {
    send_interval: min(@in_force.send_interval, rates.send_interval),
    receive_interval: max(@in_force.receive_interval, rates.receive_interval),
    misses: min(@in_force.misses, rates.misses),
  }

  @unconfirmed_serial = next_serial
}

pub fn Negotiation.confirm(edit self) {
  @in_force = @stated
  @unconfirmed_serial = none
}
