// Why a forger gains nothing on a signed link. This file is only here for its proofs.
//
// That nobody can make a key's HMAC without the key is assumed. So any good signature that a forger
// presents is one that a holder of that key has made, of the very same message.
must only panic explicitly

import ./heartbeats { Link }
import ./signing { Name, Signer, message_spec, is_laid_out, is_signed_at }

// A signed message names one sender, one receiver and one run of bytes. So a signature that was
// made on another link, or for the other direction, is of another message.
pub proof fn names_are_bound(first: (Name, Name), second: (Name, Name), signed: ([u8], [u8])) {
  require message_spec(first.0, first.1, signed.0) == message_spec(second.0, second.1, signed.1)

  claim first == second and signed.0 == signed.1
}

// Bytes whose good signatures all come from one of the peer's packets either fail and change
// nothing, or do exactly what that packet does.
pub fn is_harmless(link: Link, forged: [u8], genuine: [u8], now: MonotonicTime) -> Bool {
  spec is_borrowed = link.signer is some(signer) and borrows_signatures(signer, forged, genuine)

  claim if is_borrowed { result }

  // If the forgery passes, it has the true packet's front, and any signatures that show a key's
  // use.
  proof if is_borrowed and link.signer is some(signer) and signer.is_from_peer(forged) {
    agree(signer, forged, genuine)
  }

  var tried = copy link, truth = copy link
  changes = tried.receive(forged, now) catch _ { return tried == link }
  true_changes = truth.receive(genuine, now) catch _ { return false }

  // The prover can't compare two whole runs of `receive` at once. So these steps follow the bytes
  // through it, and each uses those before it. The same front confirms the same key,
  prove if is_borrowed and link.signer is some(signer) {
    signer.shares_newest_key_spec(forged) == signer.shares_newest_key_spec(genuine)
  }

  // so both links hold the same keys, and go by the same packet.
  prove if is_borrowed {
    tried.signer == truth.signer and tried.peer.heard == truth.peer.heard
  }

  // The other signatures only rule keys out if none can be damaged, and then they're the same too.
  prove if is_borrowed { tried.reliance.keys == truth.reliance.keys }

  // Whether the peer has caught up depends on just those keys and the packet.
  prove if is_borrowed { tried.reliance == truth.reliance }

  changes == true_changes and tried == truth
}

// All that a link takes from such bytes is the same as in the true packet.
proof fn agree(signer: Signer, forged: [u8], genuine: [u8]) {
  require borrows_signatures(signer, forged, genuine) and signer.is_from_peer(forged)

  claim forged[..86] == genuine[..86]
  claim if signer.is_undamaged_spec(forged) or signer.is_undamaged_spec(genuine) {
    forged == genuine
  }
}

// Each signature in `forged` that's good under a key that we hold is of something that the same key
// signed in `genuine`.
spec fn borrows_signatures(signer: Signer, forged: [u8], genuine: [u8]) -> Bool {
  is_laid_out(genuine) and every key in signer.keyring.keys {
    every place in 0..4 {
      if is_signed_at(forged, place, key, signer.peer_name, signer.name) {
        any other in 0..Int(genuine[1]) {
          is_signed_at(genuine, other, key, signer.peer_name, signer.name)
            and signed_part(genuine, other) == signed_part(forged, place)
        }
      }
    }
  }
}

spec fn signed_part(bytes: [u8], place: Int) -> [u8] {
  bytes[..min(bytes.size, if place == 0 { 54 } else { 86 })]
}
