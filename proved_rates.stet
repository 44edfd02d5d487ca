// Ties a link's pace to what its owner said, over any number of changes. This file is only here for
// its proofs.
//
// A real Link takes any list of calls, with any bytes for packets. Its owner keeps a list of the
// rates that it stated, and goes by that and not by the link's own record.
must only panic explicitly

import ./heartbeats { Link, Rates }
import ./negotiation { is_safe }
import ./proved_calls { Call }

// `open_rates` has the last confirmed rates, and all that were stated since.
pub data Owner { link: Link, open_rates: List<Rates> }

pub fn run(
  id: u64,
  rates: Rates,
  start: MonotonicTime,
  calls: [(MonotonicTime, Call<List<u8>>)],
) -> Owner {
  claim sends_as_stated(result)
  claim waits_as_stated(result)

  var owner = Owner { link: Link.new(id, rates, start), open_rates: [rates] }
  for (now, call) in calls {
    // Both claims follow from this, which every call keeps true.
    invariant goes_by_open_rates(owner)

    make_call(edit owner, now, call)
  }

  owner
}

// It never sends faster than the peer can receive, or than the fastest that its owner has offered.
spec fn sends_as_stated(owner: Owner) -> Bool {
  interval = owner.link.status().outgoing.interval
  peer = owner.link.peer.heard?.packet.rates.receive_interval else 0s
  (any rates in owner.open_rates { interval == max(rates.send_interval, peer) })
    and every rates in owner.open_rates { interval <= max(rates.send_interval, peer) }
}

// It waits for the slowest heartbeats that its owner has asked for, and no longer.
spec fn waits_as_stated(owner: Owner) -> Bool {
  heard = owner.link.peer.heard else return true
  pace = owner.link.status().incoming else return false
  peer = heard.packet.rates
  pace.misses == peer.misses
    and (any rates in owner.open_rates {
      pace.interval == max(peer.send_interval, rates.receive_interval)
    })
    and every rates in owner.open_rates { pace.interval >= rates.receive_interval }
}

fn make_call(edit owner: Owner, now: MonotonicTime, call: Call<List<u8>>) {
  proved require goes_by_open_rates(owner)

  claim goes_by_open_rates(owner)

  match call {
    :tick(random) => _ = owner.link.tick(now, random)
    :receive(bytes) => _ = owner.link.receive(bytes, now) catch _ {}
    :set_rates(rates) => {
      _ = owner.link.set_rates(rates, now)
      owner.open_rates.push(rates)
    }
    :set_key(key) => _ = owner.link.set_key(key, now) catch _ {}
    :remove_key(fingerprint) => _ = owner.link.remove_key(fingerprint, now) catch _ {}
    :disable => _ = owner.link.disable(now)
    :enable => _ = owner.link.enable(now)
  }

  if owner.link.status().unconfirmed is none {
    owner.open_rates = [owner.open_rates[owner.open_rates.size - 1]]
  }
}

// The invariant.
spec fn goes_by_open_rates(owner: Owner) -> Bool {
  open = owner.open_rates
  in_force = owner.link.rates.in_force
  open.last() == owner.link.rates.stated
    and (any rates in open { in_force.send_interval == rates.send_interval })
    and (any rates in open { in_force.receive_interval == rates.receive_interval })
    and every rates in open { is_safe(in_force, rates) }
}
