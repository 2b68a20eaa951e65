// Finds the likeliest way to pair pulses into axles and group those into vehicles.
//
// No pulse can be judged alone. A then B may be one axle, or two vehicles arriving from opposite
// sides, and a third axle may be a trailer or the front of the next car. So this is a beam search.
// It goes through the pulses in order with a few dozen readings of them, continues each reading in
// every way that it can, and keeps the cheapest.

import ./axle_counts
import ./costs
import ./lanes { Lanes, fewer_are_in_file, is_in_file }
import ./pairings { Pairing, all_pairings, is_long_gone, spacing_behind }
import ./pulses { Axle, Direction, Pulse, Signal, Time, copies_of, is_one_way, uses_of }
import ./settings { Settings }
import ./vehicles { are_neighbors, is_chain }

part search_terms

// The longest that one vehicle may take from its first pulse to its last.
export const max_crossing_us = 30_000_000

// A vehicle can only have more axles than this if the table has a row for it.
export const max_unlisted_axles = 16

// These bound the work for each pulse, even when a hose chatters.
const max_readings = 32
const max_cost_behind = 25.0

// An axle that a reading chose. The first of a vehicle is its front.
data Choice { axle: Axle, is_front: Bool }

// Readings share their pasts, so each choice links to the one before it by an index.
data Link { choice: Choice, previous: Size? }

// The latest vehicle in one direction, which may still get more axles.
data Track {
  front: Axle,
  back: Axle,
  spacings_mm: List<Int>,
  // What the reading still has to pay if the vehicle gets no more axles.
  cost_to_end: F64,
  paid_for_shape: F64,
}

data Reading {
  cost: F64,
  // The later signals that its axles have already used, as indexes in rising order.
  reserved: List<Size>,
  // One for each direction.
  tracks: [Track?; 2],
  // The axles that were reported before this search, and then its own.
  lanes: Lanes,
  last_link: Size?,
  // What its links lead through, oldest first. Only the claims use this.
  choices: ProofOnly<List<Choice>> = proof_only([]),
}

// The readings that are kept after one signal, cheapest first, and every choice made so far.
type Beam {
  readings: List<Reading>,
  links: List<Link> = [],
  // The rest is only for the claims. The readings have dealt with the first `passed` signals.
  site: ProofOnly<Settings>,
  signals: ProofOnly<List<Signal>>,
  reported: ProofOnly<Lanes>,
  passed: ProofOnly<Int> = proof_only(0),
  // For each link, the choices up to and including its own.
  pasts: ProofOnly<List<List<Choice>>> = proof_only([]),
}
  claim @pasts.size == @links.size
  claim every at, link in @links {
    match link.previous {
      some(previous) => previous < at and @pasts[at] == @pasts[previous] + [link.choice]
      none => @pasts[at] == [link.choice]
    }
  }
  claim every reading in @readings { leads_through(reading.last_link, reading.choices, @pasts) }
  claim every reading in @readings { reading.is_up_to(@passed, @signals) }
  claim every reading in @readings { reading.is_on_track(@site) }
  claim every reading in @readings { reading.goes_on_from(@reported) }
  claim every method { identical(@reported, old @reported) }
  claim every method {
    (old @pasts).is_prefix_of(@pasts) and identical(@site, old @site) and @signals == old @signals
  }
  claim every method except [pass] { @passed == old @passed }

// Returns each vehicle's axles, in the order that the vehicles arrived. The signals are in order,
// and `reported` has the axles that earlier searches found.
pub fn find_vehicles(signals: [Signal], reported: Lanes, site: Settings) -> List<List<Axle>> {
  claim every axles in result {
    axles.size >= 2 and is_one_way(axles) and is_chain(axles, site)
  }

  claim every pulse: Pulse {
    result.sum(axles => uses_of(pulse, axles)) <= copies_of(pulse, signals)
  }

  claim is_in_file(reported.axles + result.flat_map(axles => axles), reported.bounce_us)

  wheels = signals.filter(signal => signal.could_be_wheel)
  choices = best_choices(wheels, reported, site)
  groups = group(choices, proof_only(site))
  proof lone_axles_can_go(groups, choices, reported)
  groups.into_filtered(axles => axles.size >= 2)
}

fn group(choices: [Choice], site: ProofOnly<Settings>) -> List<List<Axle>> {
  proved require is_linked(choices, site)
  claim every axles in result {
    axles.size >= 1 and is_one_way(axles) and is_chain(axles, site)
  }

  claim every pulse: Pulse {
    result.sum(axles => uses_of(pulse, axles)) == uses_in(choices, pulse)
  }

  claim every axle: Axle {
    result.sum(axles => axles.count_of(axle)) == axles_in(choices).count_of(axle)
  }

  var groups = List<List<Axle>>()
  for at, choice in choices {
    invariant every axles in groups {
      axles.size >= 1 and is_one_way(axles) and is_chain(axles, site)
    }

    invariant latest_in_groups(groups, :a_to_b) == latest_axle(choices[..at], :a_to_b)
    invariant latest_in_groups(groups, :b_to_a) == latest_axle(choices[..at], :b_to_a)
    invariant every pulse: Pulse {
      groups.sum(axles => uses_of(pulse, axles)) == uses_in(choices[..at], pulse)
    }

    invariant every axle: Axle {
      groups.sum(axles => axles.count_of(axle)) == axles_in(choices[..at]).count_of(axle)
    }

    if choice.is_front {
      groups.push([choice.axle])
    } else {
      latest =
        groups.find_last_where(axles => axles[0].direction() == choice.axle.direction()) else never
      groups[latest].push(choice.axle)
    }
  }

  groups
}

fn best_choices(signals: [Signal], reported: Lanes, site: Settings) -> List<Choice> {
  claim is_linked(result, site)
  claim is_in_file(reported.axles + axles_in(result), reported.bounce_us)
  claim every pulse: Pulse { uses_in(result, pulse) <= copies_of(pulse, signals) }

  empty = Reading {
    cost: 0.0,
    reserved: [],
    tracks: [none, none],
    lanes: reported,
    last_link: none,
  }

  var beam = Beam {
    readings: [empty],
    site: proof_only(site),
    signals: proof_only(signals),
    reported: proof_only(reported),
  }

  for at, options in all_pairings(signals, site) {
    invariant beam.readings.size > 0 and beam.passed == at and beam.signals == signals

    beam.pass(at, signals[at], options, site)
  }

  for edit reading in beam.readings {
    for direction in Direction.all { reading.end_track(direction) }
  }

  best = beam.readings.min_by(reading => reading.cost) else never
  beam.choices_of(best)
}

fn Beam.choices_of(self, reading: Reading) -> List<Choice> {
  proved require leads_through(reading.last_link, reading.choices, @pasts)
  claim result == reading.choices

  var choices = List<Choice>(), link = reading.last_link
  while link is some(at) {
    decreases (link else -1) + 1
    invariant leads_through(link, reading.choices[..reading.choices.size - choices.size], @pasts)
    invariant every back, choice in choices {
      choice == reading.choices[reading.choices.size - 1 - back]
    }

    choices.push(@links[at].choice)
    link = @links[at].previous
  }

  choices.reverse()
  choices
}

// Replaces the readings with the cheapest ways of continuing them past signal number `at`.
fn Beam.pass(edit self, at: Size, signal: Signal, options: [Pairing], site: Settings) {
  proved require @readings.size > 0 and @passed == at and at < @signals.size
  proved require every pairing in options { pairing.begins_at(at, @signals) }
  proved require identical(site, @site)
  claim @readings.size > 0 and @passed == at + 1

  before = @readings.take()
  @passed = proof_only(at + 1)
  for reading in take before {
    invariant (old @pasts).is_prefix_of(@pasts)
      and identical(@site, old @site)
      and @signals == old @signals
      and identical(@reported, old @reported)
      and @passed == at + 1

    @branch(reading, at, signal, options, site)
  }
}

// Offers each way of continuing the reading with signal number `at`: as the next axle of a vehicle,
// as the front of a new one, or in no new axle.
fn Beam.branch(
  edit self,
  take reading: Reading,
  at: Size,
  signal: Signal,
  options: [Pairing],
  site: Settings,
) {
  proved require @can_hold(reading) and reading.is_up_to(at, @signals)
  proved require @passed == at + 1 and at < @signals.size
  proved require every pairing in options { pairing.begins_at(at, @signals) }
  proved require identical(site, @site)
  claim @readings.size > 0

  reading.end_distant_tracks(signal.pulse.time_us, site)
  if reading.reserved.first() == at {
    reading.reserved.remove(0)
    reading.cost -= costs.deposit(signal)
  } else {
    for pairing in options {
      if reading.reserved.has(pairing.partner) or not reading.lanes.admits(pairing.axle) {
        continue
      }

      @offer_next_axle(reading, pairing, site)
      @offer_front_axle(reading, pairing, site)
    }

    // Paying here, as each signal is reached, means that all readings have paid for the same ones.
    // Otherwise those that had claimed distant partners would look better than they are.
    reading.cost += costs.leaving_out(signal)
  }

  @offer(reading)
}

fn Beam.offer_next_axle(edit self, reading: Reading, pairing: Pairing, site: Settings) {
  proved require @can_hold(reading) and @can_add(pairing, reading) and identical(site, @site)

  axle = pairing.axle
  track = reading.tracks[Int(axle.direction())] else return
  spacing = spacing_behind(track.back, axle, site) else return
  if axle.exit_us() - track.front.entry_us() > max_crossing_us { return }

  // The shape can only add to the cost, and takes the longest to work out.
  cost =
    reading.cost_with(pairing) + costs.speed_change(track.front, track.back, axle, site.hose_gap_mm)
  if not @has_room_for(cost) { return }

  spacings_mm = track.spacings_mm + [spacing]
  paid_for_shape = costs.shape_so_far(site.classes, spacings_mm)
  if paid_for_shape > 0.0 and spacings_mm.size >= max_unlisted_axles { return }

  cost_to_end = costs.final_shape(site.classes, spacings_mm) - paid_for_shape
  longer = Track { front: track.front, back: axle, spacings_mm, cost_to_end, paid_for_shape }
  @offer_choice(reading, pairing, longer, cost + paid_for_shape - track.paid_for_shape)
}

fn Beam.offer_front_axle(edit self, reading: Reading, pairing: Pairing, site: Settings) {
  proved require @can_hold(reading) and @can_add(pairing, reading)

  if not pairing.could_be_front { return }
  axle = pairing.axle
  var cost = reading.cost_with(pairing) + costs.vehicle
  if reading.tracks[Int(axle.direction())] is some(leader) {
    // The vehicle in front has to be whole, and can't be overtaken between the hoses.
    if leader.spacings_mm.is_empty() or axle.exit_us() <= leader.back.exit_us() { return }
    cost += leader.cost_to_end + costs.following(leader.back, axle, site.hose_gap_mm)
  }

  begun = Track {
    front: axle,
    back: axle,
    spacings_mm: [],
    cost_to_end: pairing.cost_if_alone,
    paid_for_shape: 0.0,
  }

  @offer_choice(reading, pairing, begun, cost)
}

// Offers the reading with one more axle, which is the back of this track.
fn Beam.offer_choice(edit self, reading: Reading, pairing: Pairing, take track: Track, cost: F64) {
  proved require @can_hold(reading) and @can_add(pairing, reading)
  proved require track.back == pairing.axle
  proved require track.spacings_mm.is_empty() or can_follow(reading.choices, pairing.axle, @site)

  if not @has_room_for(cost) { return }
  choice = Choice { axle: pairing.axle, is_front: track.spacings_mm.is_empty() }
  spec choices = reading.choices + [choice]
  @pasts = proof_only(@pasts + [choices])
  @links.push(Link { choice, previous: reading.last_link })

  reserved = with_reserved(reading.reserved, pairing.partner)
  prove every pulse: Pulse {
    copies_at(reserved, pulse, @signals)
      == copies_at(reading.reserved, pulse, @signals)
        + Int(@signals[pairing.partner].pulse == pulse)
  }

  tracks: [Track?; 2] = match pairing.axle.direction() {
    :a_to_b => [track, reading.tracks[1]]
    :b_to_a => [reading.tracks[0], track]
  }

  var lanes = reading.lanes
  lanes.add(pairing.axle)
  @offer(Reading {
    cost,
    reserved,
    tracks,
    lanes,
    last_link: @links.size - 1,
    choices: proof_only(choices),
  })
}

fn with_reserved(reserved: [Size], partner: Size) -> List<Size> {
  proved require is_rising(reserved) and not reserved.has(partner)
  claim is_rising(result) and is_permutation(result, reserved + [partner])

  var longer = copy reserved
  longer.insert(reserved.count(other => other < partner), partner)
  longer
}

fn Beam.has_room_for(self, cost: F64) -> Bool {
  best = @readings.first() else return true
  if cost > best.cost + max_cost_behind { return false }
  @readings.size < max_readings or cost < @readings[max_readings - 1].cost
}

fn Beam.offer(edit self, take reading: Reading) {
  proved require @can_hold(reading) and reading.is_up_to(@passed, @signals)
  claim @readings.size > 0

  if not @has_room_for(reading.cost) { return }

  // Of two readings that differ only in what's over and done with, just the cheaper can win.
  twin = @readings.find_where(
    other => other.reserved == reading.reserved and other.tracks == reading.tracks
  )
  if twin is some(at) {
    if @readings[at].cost <= reading.cost { return }
    @readings.remove(at)
  }

  rank = @readings.partition_point(other => other.cost <= reading.cost)
  @readings.insert(rank, reading)
  @readings.truncate(max_readings)
}

// The cost with what any new axle pays, whichever vehicle it's in.
fn Reading.cost_with(self, pairing: Pairing) -> F64 {
  is_crossing = @tracks[1 - Int(pairing.axle.direction())] is some(oncoming)
    and oncoming.back.exit_us() > pairing.axle.entry_us()
  @cost + pairing.cost + if is_crossing { costs.crossing } else { 0.0 }
}

fn Reading.end_track(edit self, direction: Direction) {
  if @tracks[Int(direction)].take() is some(track) { @cost += track.cost_to_end }
}

fn Reading.end_distant_tracks(edit self, now: Time, site: Settings) {
  for direction in Direction.all {
    if @tracks[Int(direction)] is some(track) and is_long_gone(track.back, now, site) {
      @end_track(direction)
    }
  }
}
