// Where to find each proof that takes more than one call. None of these files is part of a build.
//
// What a single call promises is claimed on that call, in heartbeats.stet, and in the terms that
// rules/ defines. proved_calls.stet lists the calls that these proofs make.
must only panic explicitly

// One end: it gives few early packets, whatever arrives.
import ./proved_answers

// Two unsigned ends: how soon they're back when one restarts.
import ./proved_comeback

// One end: a forger without a key gains nothing.
import ./proved_forgery

// One end: its pace comes from what its owner stated.
import ./proved_rates

// Two unsigned ends that restart: old packets don't upset them.
import ./proved_restarts

// Two ends: they agree on a pace, and come up. Its part proved_keys.stet shows that they keep a key
// in common.
import ./proved_two_ends
