// What a link tells its owner.
import ./keyring { Fingerprint }
import ./timing { Pace, Rates }
import ./wire { State }

pub data Status {
  state: State,

  // The pace of our heartbeats. Until a peer is heard, it's our own send interval.
  outgoing: Pace,

  // The pace that we expect of the peer's heartbeats, once a peer has been heard.
  incoming: Pace?,

  // Rates that we've stated, and that the peer has yet to confirm.
  unconfirmed: Rates?,

  // The keys that we hold, oldest first. An unsigned link has none.
  keys: List<Fingerprint> = [],
}

// Another package can't print a record that holds a list, unless the record says how. This is how
// any other record prints, but an unsigned link leaves out its keys.
Status is Shown {
  fn text(self) -> LogLine {
    incoming: LogLine = if @incoming is some(pace) { "some({pace})" } else { "none" }
    unconfirmed: LogLine = if @unconfirmed is some(rates) { "some({rates})" } else { "none" }
    paces: LogLine = "outgoing: {@outgoing}, incoming: {incoming}, unconfirmed: {unconfirmed}"
    keys: LogLine = if @keys.is_empty() { "" } else { ", keys: {@keys}" }
    "Status \{ state: {@state}, {paces}{keys} }"
  }
}

// Why a link changed.
pub table Diagnosis   | description: Str {
  peer_heard          | "we hear the peer, but it hasn't shown that it hears us"
  both_ways_confirmed | "traffic flows both ways"
  silence             | "nothing was heard in time, so the peer is dead or the path from it is broken"
  peer_cannot_hear_us | "we hear the peer, but it has stopped hearing us"
  peer_restarted      | "the peer has started afresh"
  peer_went_down      | "the peer took the link down"
  peer_disabled       | "the peer was disabled on purpose"
  disabled            | "we disabled the link"
  enabled             | "we enabled the link"
  rates_proposed      | "we stated new rates"
  rates_confirmed     | "the peer confirmed our new rates"
  peer_stated_rates   | "the peer stated new rates"
  key_proposed        | "we stated a key"
  key_confirmed       | "the peer confirmed our newest key, so we dropped the others"
  key_removed         | "we removed a key"
}

Diagnosis is Shown {
  fn text(self) -> Text { @description }
}

pub data Change { at: MonotonicTime, before: Status, after: Status, diagnosis: Diagnosis }
