import ./helpers { at, carry, diagnoses, send, up_ends }

test "the peer is told that a link was disabled, and it stays down until it's enabled" {
  var ends = up_ends()
  expect diagnoses(ends.a.disable(at(10ms))) == [:disabled]
  expect carry(edit ends.a, edit ends.b, 10ms) == [:peer_disabled]
  for beat in 1..10 {
    expect carry(edit ends.b, edit ends.a, beat * 100ms) == []
    expect carry(edit ends.a, edit ends.b, beat * 100ms) == []
  }

  expect diagnoses(ends.a.enable(at(1s))) == [:enabled]
  expect carry(edit ends.a, edit ends.b, 1s) == [:peer_heard]
  expect carry(edit ends.b, edit ends.a, 1s) == [:both_ways_confirmed]
  expect carry(edit ends.a, edit ends.b, 1s) == [:both_ways_confirmed]
}

test "a peer that missed the disabling still learns of the outage" {
  var ends = up_ends()
  _ = ends.a.disable(at(10ms))
  _ = send(edit ends.a, 10ms)
  _ = ends.a.enable(at(20ms))
  expect carry(edit ends.a, edit ends.b, 20ms) == [:peer_went_down]
}

test "enabling or disabling twice changes nothing more" {
  var ends = up_ends()
  expect ends.a.enable(at(10ms)) == []
  _ = ends.a.disable(at(20ms))
  expect ends.a.disable(at(1h)) == []
}
