// The terms in which the search's claims are stated. None of this runs.

part of search

spec fn uses_in(choices: [Choice], pulse: Pulse) -> Int {
  choices.count(choice => choice.axle.has(pulse))
}

// Its axles use only the first `passed` signals and the later ones that it has reserved, each once.
spec fn Reading.is_up_to(self, passed: Int, signals: [Signal]) -> Bool {
  0 <= passed <= signals.size
    and (every later in @reserved { passed <= later < signals.size })
    and is_rising(@reserved)
    and every pulse: Pulse {
      uses_in(@choices, pulse)
        <= copies_of(pulse, signals[..passed]) + copies_at(@reserved, pulse, signals)
    }
}

spec fn copies_at(indexes: [Size], pulse: Pulse, signals: [Signal]) -> Int {
  indexes.count(at => signals.get(at)?.pulse == pulse)
}

spec fn is_rising(indexes: [Size]) -> Bool {
  every later in 0..indexes.size {
    every at in 0..later { indexes[at] < indexes[later] }
  }
}

spec fn latest_axle(choices: [Choice], direction: Direction) -> Axle? {
  last = try choices.last()
  if last.axle.direction() == direction { return last.axle }
  latest_axle(choices[..choices.size - 1], direction)
}

// Each axle is a vehicle's front, or could follow the one that was last chosen in its direction.
spec fn is_linked(choices: [Choice], site: Settings) -> Bool {
  every at, choice in choices {
    choice.is_front or can_follow(choices[..at], choice.axle, site)
  }
}

spec fn can_follow(choices: [Choice], axle: Axle, site: Settings) -> Bool {
  latest_axle(choices, axle.direction()) is some(front) and are_neighbors(front, axle, site)
}

// Its choices are linked, and each of its tracks ends with the last of them in that direction.
spec fn Reading.is_on_track(self, site: Settings) -> Bool {
  is_linked(@choices, site)
    and (if @tracks[0] is some(track) { latest_axle(@choices, :a_to_b) == track.back })
    and if @tracks[1] is some(track) { latest_axle(@choices, :b_to_a) == track.back }
}

// Its lanes have just the reported axles and its own.
spec fn Reading.goes_on_from(self, reported: Lanes) -> Bool {
  @lanes.bounce_us == reported.bounce_us and @lanes.axles == reported.axles + axles_in(@choices)
}

spec fn axles_in(choices: [Choice]) -> [Axle] { choices.map(choice => choice.axle) }

// Following the links back from this one gives these choices.
spec fn leads_through(link: Size?, choices: [Choice], pasts: [List<Choice>]) -> Bool {
  at = link else return choices.size == 0
  at < pasts.size and pasts[at] == choices
}

spec fn Beam.can_hold(self, reading: Reading) -> Bool {
  leads_through(reading.last_link, reading.choices, @pasts)
    and reading.is_on_track(@site)
    and reading.goes_on_from(@reported)
}

// The pairing begins at the signal that's being passed, and the reading hasn't used its signals.
spec fn Beam.can_add(self, pairing: Pairing, reading: Reading) -> Bool {
  reading.is_up_to(@passed - 1, @signals)
    and pairing.begins_at(@passed - 1, @signals)
    and reading.lanes.admits(pairing.axle)
    and every later in reading.reserved { later != @passed - 1 and later != pairing.partner }
}

spec fn latest_in_groups(groups: [List<Axle>], direction: Direction) -> Axle? {
  at = try groups.find_last_where(axles => axles.size > 0 and axles[0].direction() == direction)
  groups[at].last()
}

// Leaving out the groups of one axle uses no more pulses, and keeps the rest in single file.
proof fn lone_axles_can_go(groups: [List<Axle>], choices: [Choice], reported: Lanes) {
  require is_in_file(reported.axles + axles_in(choices), reported.bounce_us)
  require every axle: Axle {
    groups.sum(axles => axles.count_of(axle)) == axles_in(choices).count_of(axle)
  }

  spec kept = groups.filter(axles => axles.size >= 2)
  claim is_in_file(reported.axles + kept.flat_map(axles => axles), reported.bounce_us)
  claim every pulse: Pulse {
    kept.sum(axles => uses_of(pulse, axles)) <= groups.sum(axles => uses_of(pulse, axles))
  }

  prove every axle: Axle {
    kept.flat_map(axles => axles).count_of(axle) <= axles_in(choices).count_of(axle)
  } by {
    axle_counts.count_by_group(kept, axle)
  }

  fewer_are_in_file(
    reported.axles + kept.flat_map(axles => axles),
    reported.axles + axles_in(choices),
    reported.bounce_us,
  )
}
