import ./pulses { Hose }

const site = Settings { hose_gap_mm: 6000 }

test "an axle is behind another only if it's later on both hoses" {
  front = Axle { a_us: 1000, b_us: 401_000 }
  expect spacing_behind(front, Axle { a_us: 181_000, b_us: 581_000 }, site) == 2700
  expect spacing_behind(front, Axle { a_us: 1000, b_us: 581_000 }, site) is none
  expect spacing_behind(front, Axle { a_us: 121_000, b_us: 401_000 }, site) is none
  expect spacing_behind(front, Axle { a_us: 581_000, b_us: 181_000 }, site) is none
}

test "axles that are too far apart to measure aren't neighbors, whatever the limit" {
  (first, last) = (Axle { a_us: 0, b_us: 1 }, Axle { a_us: (1 << 59) - 1, b_us: 1 << 59 })
  expect spacing_behind(first, last, Settings { ..site, max_spacing_mm: Int.max_value() }) is none
}

fn signal_at(time_ms: Int, is_echo: Bool = false, hose: Hose = :a) -> Signal {
  Signal { pulse: Pulse { hose, time_us: 1000 * time_ms }, is_echo }
}

test "only the first three echoes of a hit can be wheels" {
  ringing = List.filled_by(6, at => signal_at(at, at > 0))
  later = [signal_at(6, hose: :b), signal_at(7, true, :b), signal_at(21), signal_at(22, true)]
  expect possible_wheels(ringing + later, 20_000) == ringing[..4] + later
}

test "a hose that doesn't fall quiet has no wheels after its eighth hit, until it does" {
  chatter = List.filled_by(30, at => signal_at(20 * at, at % 2 == 1))
  after_quiet = signal_at(20 * 29 + 21)
  expect possible_wheels(chatter + [after_quiet], 20_000) == chatter[..16] + [after_quiet]
}
