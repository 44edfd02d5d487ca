// Whether the keys that two ends refuse to remove are enough to keep their link up. This knows
// nothing of how they're chosen. Its histories are short and crowded, so that many changes of key
// fall inside one exchange, and there are many of them, since few go wrong in any one way.
import heartbeats { Link, Rates }
import random
import ./helpers { at, key }
import ./layout { echo_in, stamp_in }
import ./sides { Side, names }

// No history is long enough for an end to time out.
const patient = Rates { send_interval: 1s, receive_interval: 1s, misses: 255 }

// Only a tick moves an end's clock. Every other call counts as being at that tick's time.
const now = at(0s)

data End {
  link: Link,

  // What all of its runs have sent, and how many of those the peer has got past.
  packets: List<List<u8>> = [],
  carried: Int = 0,

  // How many had been sent when it last restarted, or removed a key while down or disabled.
  outdated: Int = 0,
}

type Act = send | receive | state_key | remove_key | force_out | disable | enable | restart

// Each history draws from its own few keys, and from its own selection of these.
const acts: List<Act> = [:send, :receive, :state_key, :remove_key, :send, :receive]

fn new_link(side: Side, key_count: Int, edit rng: random.Rng) -> Link {
  value = u8(rng.below(key_count))
  Link.new_signed(rng.next(), patient, now, key(value), names[side], names[1 - side])
}

fn is_live(link: Link) -> Bool { link.state() is :connecting | :up }

fn next_packet(edit link: Link) -> List<u8> { link.tick(link.next_tick(), 0).packet else never }

fn perform(edit ends: List<End>, side: Side, act: Act, key_count: Int, edit rng: random.Rng) {
  if act == :receive {
    // It's usually the next packet, but may be a late copy or come after some that were lost.
    edit peer = ends[1 - side]
    place = if rng.chance(0.3) { rng.below(peer.carried + 3) } else { peer.carried }
    packet = copy peer.packets.get(place) else return
    peer.carried = max(peer.carried, place + 1)
    _ = ends[side].link.receive(packet, now) catch :bad_signature { [] }
    return
  }

  // Whatever the peer is sent next, it may never learn that this end was down.
  if act == :force_out {
    for step in [Act.disable, :remove_key, :enable] {
      perform(edit ends, side, step, key_count, edit rng)
    }

    return
  }

  edit ours = ends[side]
  match act {
    :send => ours.packets.push(next_packet(edit ours.link))
    :state_key => _ = ours.link.set_key(key(u8(rng.below(key_count))), now)
    :remove_key => {
      named = copy rng.choice(ours.link.status().keys) else never
      _ = ours.link.remove_key(named, now) catch _ { return }
      if not is_live(ours.link) { ours.outdated = ours.packets.size }
    }
    :disable => _ = ours.link.disable(now)
    :enable => _ = ours.link.enable(now)
    :restart => {
      ours.link = new_link(side, key_count, edit rng)
      ours.outdated = ours.packets.size
    }
    :receive | :force_out => never
  }
}

// An end can't allow for a restart or a forced removal that it has yet to hear of.
fn is_up_to_date(take link: Link, peer: End) -> Bool {
  echo = copy echo_in(next_packet(edit link))
  peer.packets[peer.outdated..].any(packet => stamp_in(packet) == echo)
}

// What's left once an owner has removed all that it may.
fn keys_left(take link: Link) -> List<heartbeats.Fingerprint> {
  for named in link.status().keys {
    _ = link.remove_key(named, now) catch _ { [] }
  }

  link.status().keys
}

fn expect_safe_history(edit rng: random.Rng) {
  key_count = 2 + rng.below(3)
  choices = acts + [Act.force_out, :disable, :enable, :restart].first_items(rng.below(5))
  var ends = [0, 1].map(side => End { link: new_link(side, key_count, edit rng) })
  var has_restarted = false
  for _ in 0..120 {
    act = copy rng.choice(choices) else never
    perform(edit ends, rng.below(2), act, key_count, edit rng)
    has_restarted = has_restarted or act == :restart

    // A new run that's only connecting may be going by a packet that was meant for the old one.
    is_healthy = [0, 1].all(side => {
      link = ends[side].link
      (if has_restarted { link.state() == :up } else { is_live(link) })
        and is_up_to_date(link, ends[1 - side])
    })

    if is_healthy {
      theirs = keys_left(ends[1].link)
      expect keys_left(ends[0].link).any(named => theirs.has(named))
    }
  }
}

test "however a link came up, its owners can't remove their way to having no key in common" (
  seed: u64,
) {
  var rng = random.new(seed)
  for _ in 0..50 { expect_safe_history(edit rng) }
}
