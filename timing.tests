test "each direction runs at the pace of its slower end" {
  router = Rates { send_interval: 10ms, receive_interval: 50ms, misses: 3 }
  sensor = Rates { send_interval: 20ms, receive_interval: 1s, misses: 5 }
  expect agree(router, sensor) == Pace { interval: 1s, misses: 3 }
  expect agree(sensor, router) == Pace { interval: 50ms, misses: 5 }
  expect agree(sensor, router).detection_time() == 250ms
}

test "the longest detection time is still exact" {
  slowest = Pace { interval: longest_interval, misses: 255 }
  expect slowest.detection_time().micros() == 255 * (1 << 52)
}

test jittered {
  1s, 0                     => 750ms
  1s, 75                    => 825ms
  1s, 150                   => 900ms
  1s, 151                   => 750ms
  1s, 0xffff_ffff_ffff_ffff => 765ms
  2us, 0                    => 1us
  2us, 150                  => 1us
}
