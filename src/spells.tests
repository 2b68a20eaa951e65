// Each pulse is its time in milliseconds, and whether it should be heard as an echo.
fn wheels_among(heard: [(Int, Bool)]) -> List<(Int, Bool)> {
  var spell = Spell.new(), wheels = List<(Int, Bool)>()
  for (time_ms, is_echo) in heard {
    signal = spell.hear(Pulse { hose: :a, time_us: 1000 * time_ms }, 20_000)
    expect signal.is_echo == is_echo
    if signal.could_be_wheel { wheels.push((time_ms, is_echo)) }
  }

  wheels
}

test "only the first three echoes of a hit can be wheels" {
  ringing = List.filled_by(6, at => (at, at > 0))
  later = [(21, false), (22, true)]
  expect wheels_among(ringing + later) == ringing[..4] + later
}

test "a hose that doesn't fall quiet has no wheels after its eighth hit, until it does" {
  chatter = List.filled_by(30, at => (20 * at, at % 2 == 1))
  after_quiet = (20 * 29 + 21, false)
  expect wheels_among(chatter + [after_quiet]) == chatter[..16] + [after_quiet]
}
