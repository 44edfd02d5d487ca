import heartbeats { Diagnosis }
import ./network { Network, Weather }
import ./settings { Brisk, FewKeys }
import ./sides { Side }

fn state_changes(network: Network, end: Side) -> List<Diagnosis> {
  network.ends[end].changes
    .filter(change => change.before.state != change.after.state)
    .map(change => change.diagnosis)
}

data RateChange { end: Side, setting: Brisk, pause_ms: u8 }
type RateChanges = List<RateChange> where it.size <= 30

// The network is as bad as it can be without deserving an alarm. Its latency may be many intervals.
fn just_healthy(latency_ms: u8) -> Weather {
  Weather {
    latency: 1ms * Int(latency_ms),
    variation: 2ms - 1us,
    loss: 0.6,
    keeps_within_misses: true,
    duplication: 0.2,
  }
}

test "changing rates sets off no alarm" (
  seed: u64,
  first: Brisk,
  second: Brisk,
  latency_ms: u8,
  changes: RateChanges,
) {
  var network = Network.new(seed, just_healthy(latency_ms), first.rates(), second.rates())
  for change in changes {
    network.set_rates(change.end, change.setting.rates())
    network.run(1ms * Int(change.pause_ms))
  }

  network.run(15s)
  expect network.is_settled()
  for end in 0..2 {
    expect state_changes(network, end) is [:both_ways_confirmed]
      | [:peer_heard, :both_ways_confirmed]
  }
}

test "a broken path is found on time, and each end says which way it's broken" (
  seed: u64,
  first: Brisk,
  second: Brisk,
  later: Brisk,
) {
  var network = Network.new(seed, Weather { duplication: 0.3 }, first.rates(), second.rates())
  network.run(1s)
  network.set_rates(each(0, 1), later.rates())
  network.run(3s)
  expect network.is_settled()

  for edit end in network.ends { end.changes.clear() }
  network.ends[0].is_cut = true
  network.run(10s)
  expect network.ends[1].changes.map(change => change.at)
    == [network.expected_deadline(1) else never]
  expect state_changes(network, 1) == [:silence]
  expect state_changes(network, 0) == [:peer_cannot_hear_us, :peer_heard]
}

type KeyValue = u8 where 1 <= it <= 5
type Statement = key(KeyValue) | rates(Brisk)
type Statements = List<(Side, Statement, u8)> where it.size <= 30

test "changing keys sets off no alarm, whichever keys are stated and in whatever order" (
  seed: u64,
  first: Brisk,
  second: Brisk,
  latency_ms: u8,
  statements: Statements,
) {
  var network =
    Network.new(seed, just_healthy(latency_ms), first.rates(), second.rates(), is_signed: true)
  for (end, statement, pause_ms) in statements {
    match statement {
      :key(value) => _ = network.set_key(end, value)
      :rates(setting) => network.set_rates(end, setting.rates())
    }

    network.run(1ms * Int(pause_ms))
  }

  // The owners can always finish, on any key that both ends hold.
  network.run(3s)
  common = network.keys(0).first_where(value => network.keys(1).has(value)) else never
  for end in 0..2 { expect network.set_key(end, common) }
  network.run(12s)
  expect network.is_settled()
  for end in 0..2 {
    expect network.keys(end) == [common]
    expect state_changes(network, end) is [:both_ways_confirmed]
      | [:peer_heard, :both_ways_confirmed]
  }
}

type KeyEdit = state(KeyValue) | remove(KeyValue) | remove_all

// Many edits are closer together than a packet's trip, so that the owners act at the same time.
table Pause | time: Duration {
  instant   | 0ms
  short     | 3ms
  trip      | 25ms
  long      | 400ms
}

type KeyEdits = List<(Side, KeyEdit, Pause)> where it.size <= 30

fn edit_keys(edit network: Network, end: Side, key_edit: KeyEdit) {
  match key_edit {
    :state(value) => _ = network.set_key(end, value)
    :remove(value) => _ = network.remove_key(end, value)
    :remove_all => for value in network.keys(end) { _ = network.remove_key(end, value) }
  }
}

// At the end, both owners remove all that they may, at the same instant.
fn expect_edits_are_harmless(edit network: Network, edits: KeyEdits) {
  for edit end in network.ends { end.changes.clear() }
  for (end, key_edit, pause) in edits {
    edit_keys(edit network, end, key_edit)
    network.run(pause.time)
  }

  for end in 0..2 { edit_keys(edit network, end, :remove_all) }
  network.run(6s)
  for end in 0..2 { expect state_changes(network, end) == [] }
}

test "removing keys sets off no alarm, whichever are stated and removed and in whatever order" (
  seed: u64,
  first: Brisk,
  second: Brisk,
  edits: KeyEdits,
) {
  weather = just_healthy(each(1, 20, 200))
  var network = Network.new(seed, weather, first.rates(), second.rates(), is_signed: true)
  expect network.comes_up_within(15s)
  expect_edits_are_harmless(edit network, edits)
}

test "a key that's mistyped on a link that's up can be removed, whatever either owner does" (
  seed: u64,
  setting: Brisk,
  edits: KeyEdits,
) {
  typo = u8(9)
  var network =
    Network.new(seed, just_healthy(20), setting.rates(), setting.rates(), is_signed: true)
  expect network.comes_up_within(15s)
  for (end, key_edit, pause) in edits {
    _ = network.set_key(0, typo)
    edit_keys(edit network, end, key_edit)
    network.run(pause.time)
    if network.keys(0).has(typo) { expect network.remove_key(0, typo) is none }
  }
}

type Trouble =
  | set_rates(Side, Brisk)
  | restart(Side, Brisk)
  | set_enabled(Side, Bool)
  | set_cut(Side, Bool)
  | straggler(Side, Brisk)
  | calm

type Troubles = List<(Trouble, u8)> where it.size <= 30

fn cause(edit network: Network, trouble: Trouble) {
  match trouble {
    :set_rates(end, setting) => network.set_rates(end, setting.rates())
    :restart(end, setting) => network.restart(end, setting.rates())
    :set_enabled(end, is_enabled) => network.set_enabled(end, is_enabled)
    :set_cut(end, is_cut) => network.ends[end].is_cut = is_cut
    :straggler(end, setting) => network.straggle(end, network.new_straggler(setting.rates(), end))
    :calm => {}
  }
}

// There are no late copies here. A new run can't tell one from a fresh packet, and the packets that
// followed it went to the old run.
test "if nothing is lost, no end gives up on a peer that's running, whatever the owners do" (
  seed: u64,
  first: Brisk,
  second: Brisk,
  latency_ms: u8,
  troubles: Troubles,
) {
  weather = Weather { latency: 1ms * Int(latency_ms), variation: 2ms - 1us }
  var network = Network.new(seed, weather, first.rates(), second.rates())
  for (trouble, pause) in troubles {
    if trouble is not :set_cut(_, _) { cause(edit network, trouble) }
    network.run(5ms * Int(pause))
  }

  for end in 0..2 { network.set_enabled(end, true) }
  network.run(12s)
  expect network.live_peers_given_up == 0
  expect network.is_settled()
}

// The network itself checks each report against its real cause, and that no end comes up unless it
// was really heard.
test "the reports stay true through any trouble, and the link recovers afterward" (
  seed: u64,
  first: Brisk,
  second: Brisk,
  troubles: Troubles,
) {
  storm = Weather { variation: each(10ms, 400ms), loss: 0.2, duplication: 0.3 }
  var network = Network.new(seed, storm, first.rates(), second.rates())
  for (trouble, pause) in troubles {
    cause(edit network, trouble)
    network.run(5ms * Int(pause))
  }

  network.weather = Weather {}
  for end in 0..2 {
    network.ends[end].is_cut = false
    network.set_enabled(end, true)
  }

  network.run(12s)
  expect network.is_settled()
}

type KeyTroubles = List<(Trouble, Side, FewKeys, u8)> where it.size <= 20

// An end that restarts has just key 1, so the two may have none in common until the end.
test "the reports stay true through any trouble and any keys, and a common key mends the link" (
  seed: u64,
  first: Brisk,
  second: Brisk,
  troubles: KeyTroubles,
  last_key: FewKeys,
) {
  storm = Weather { variation: 400ms, loss: 0.2, duplication: 0.3 }
  var network = Network.new(seed, storm, first.rates(), second.rates(), is_signed: true)
  for (trouble, end, value, pause) in troubles {
    expect network.set_key(end, value)
    cause(edit network, trouble)
    network.run(5ms * Int(pause))
  }

  network.weather = Weather {}
  for end in 0..2 {
    network.ends[end].is_cut = false
    network.set_enabled(end, true)
    expect network.set_key(end, last_key)
  }

  network.run(12s)
  expect network.is_settled()
  expect network.keys(0) == [last_key] and network.keys(1) == [last_key]
}

type Upheaval = trouble(Trouble) | restart_with(Side, KeyValue)
type Upheavals = List<(Upheaval, Side, KeyEdit, Pause)> where it.size <= 15

// Keys are removed in every state here, so the ends may come back on any key that they share.
test "a link that comes back from any trouble still lets no removal set off an alarm" (
  seed: u64,
  setting: Brisk,
  upheavals: Upheavals,
  edits: KeyEdits,
) {
  storm = Weather { variation: 100ms, loss: 0.2, duplication: 0.3 }
  var network = Network.new(seed, storm, setting.rates(), setting.rates(), is_signed: true)
  for (upheaval, end, key_edit, pause) in upheavals {
    match upheaval {
      :trouble(trouble) => cause(edit network, trouble)
      :restart_with(side, value) => network.restart(side, setting.rates(), value)
    }

    edit_keys(edit network, end, key_edit)
    network.run(pause.time)
  }

  network.weather = Weather { latency: 10ms }
  for end in 0..2 {
    network.ends[end].is_cut = false
    network.set_enabled(end, true)
  }

  network.run(8s)
  if not network.keys(0).any(value => network.keys(1).has(value)) {
    edit_keys(edit network, 0, :remove_all)
    expect network.set_key(0, network.keys(1)[0])
  }

  network.run(8s)
  expect network.is_settled()
  expect_edits_are_harmless(edit network, edits)
}
