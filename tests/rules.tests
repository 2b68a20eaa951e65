// Tries the rules of NOTES.md on streams of pulses that no real road would make. What's expected is
// worked out from the whole stream, with nothing of the library's.

import random
import ../roadtube { Counter }
import ../src/pulses { Direction, Hose, Pulse }
import ../src/samples { Trip, class_table, pulses_of, usual_site }
import ../src/settings { Settings }
import ../src/totals { Quarter }
import ../src/vehicles { Vehicle }
import ../src/watch { Outage }
import ./surveys { Call, Log, survey }

const quarter_us = 900_000_000

// It takes a hose to have failed sooner than usual, so that outages are common.
const wary_site = Settings { ..usual_site, outage_hits: 4 }

fn pick(edit rng: random.Rng, options: [Int]) -> Int { options[rng.below(options.size)] }

// Its table is some of the usual rows, in any order, and may have a wide row that overlaps others.
fn random_site(edit rng: random.Rng) -> Settings {
  rows = class_table + [samples.row(-1, [(0, 5000)])]
  row_count = rng.between(1, rows.size)
  site = Settings {
    hose_gap_mm: pick(edit rng, [100, 333, 1000, 2500, 4880, 6000]),
    classes: rng.sample(rows, row_count),
    bounce_us: pick(edit rng, [1000, 20_000, 50_000, 1_000_000]),
    max_spacing_mm: pick(edit rng, [500, 4000, 13_000, 13_000, Int.max_value()]),
    outage_hits: pick(edit rng, [2, 3, 8, 20, Int.max_value()]),
  }

  Settings { ..site, classes: samples.limited_to(site.max_spacing_mm, site.classes) }
}

// A mix of vehicles, which may overlap, with stray pulses and ties, and spells with one hose dead.
fn random_stream(edit rng: random.Rng, site: Settings, start_us: Int) -> List<Pulse> {
  // These fall on and beside the library's own limits.
  pauses_us = [
    0,
    1,
    site.bounce_us,
    site.bounce_us + 1,
    72 * site.hose_gap_mm,
    194_400,
    720 * site.hose_gap_mm,
    30_000_000,
    60_000_000,
    300_000_000,
  ]

  var stream = List<Pulse>(), time_us = start_us, dead: Hose? = none
  for _ in 0..rng.below(150) {
    time_us += pauses_us[rng.below(pauses_us.size)]
    if rng.chance(0.1) {
      dead = if dead is none { rng.choice(Hose.all) } else { none }
    }

    trip = Trip {
      time_us,
      kmh: 4.0 + 100.0 * rng.float(),
      direction: Direction.all[rng.below(2)],
      spacings_mm: List.filled_by(rng.between(1, 4), _ => rng.between(400, 9000)),
    }

    made = if rng.chance(0.4) {
      pulses_of([trip], site.hose_gap_mm)
    } else {
      [Pulse { hose: Hose.all[rng.below(2)], time_us }]
    }

    stream.extend(made.filter(pulse => pulse.hose != dead))
  }

  stream.sorted_by(pulse => pulse.time_us)
}

// A queue in one lane or both. It lasts over a minute, so its front is reported while its back is
// still to come. Its gaps may or may not be roomy, and a few of its pulses may be missed.
fn random_queues(edit rng: random.Rng, site: Settings, start_us: Int) -> List<Pulse> {
  var trips = List<Trip>()
  lane_count = rng.between(1, 2)
  for direction in rng.sample(Direction.all, lane_count) {
    var time_us = start_us + rng.below(10_000_000)
    end_us = time_us + rng.between(65_000_000, 130_000_000)
    (kmh, min_gap_mm) = (5.0 + 10.0 * rng.float(), rng.between(2800, 4500))
    while time_us < end_us {
      row = class_table[if rng.chance(0.7) { 1 } else { rng.below(class_table.size) }]
      spacings_mm = row.spacings.map(range => rng.between(range.min_mm, range.max_mm))
      trip = Trip { time_us, kmh: kmh * (1.0 + 0.02 * rng.float()), direction, spacings_mm }
      time_us = trip.time_after(spacings_mm.sum() + min_gap_mm + rng.below(1000))
      trips.push(trip)
    }
  }

  miss_chance = if rng.chance(0.3) { 0.02 } else { 0.0 }
  var stream = List<Pulse>()
  for pulse in pulses_of(trips, site.hose_gap_mm) {
    if not rng.chance(miss_chance) { stream.push(pulse) }
  }

  stream
}

// Each seed is tried at the wary site, and at one that's drawn.
fn site_and_start(edit rng: random.Rng) -> (Settings, Int) {
  if each(true, false) { return (wary_site, 600_000_000) }
  site = random_site(edit rng)
  (site, pick(edit rng, [0, quarter_us - 1, 1_799_308_800_000_000, (1 << 59) - (1 << 36)]))
}

fn log_for(seed: Int) -> Log {
  var rng = random.new(seed)
  (site, start_us) = site_and_start(edit rng)
  Log { site, start_us, stream: random_stream(edit rng, site, start_us) }
}

fn queue_log_for(seed: Int) -> Log {
  var rng = random.new(seed)
  (site, start_us) = site_and_start(edit rng)
  Log { site, start_us, stream: random_queues(edit rng, site, start_us) }
}

fn in_order(stream: [Pulse]) -> List<Pulse> {
  stream.sorted_by(pulse => (pulse.time_us, Int(pulse.hose)))
}

test "every pulse is reported exactly once" (seed: Int) {
  log = log_for(seed)
  report = log.survey()
  in_axles = report.vehicles.flat_map(vehicle => vehicle.axles).flat_map(axle => {
    [Pulse { hose: :a, time_us: axle.a_us }, Pulse { hose: :b, time_us: axle.b_us }]
  })

  expect in_order(in_axles + report.bounces + report.unexplained) == in_order(log.stream)
}

test "a bounce comes just after another pulse on its hose" (seed: Int) {
  log = log_for(seed)
  for bounce in log.survey().bounces {
    expect log.stream.count(
      pulse => pulse.hose == bounce.hose
        and 0 <= bounce.time_us - pulse.time_us <= log.site.bounce_us
    ) >= 2
  }
}

test "vehicles come in order, and each has axles that go its way at consistent speeds" (seed: Int) {
  expect_plausible_vehicles(log_for(seed))
}

test "vehicles that were cut from a long queue keep the same limits" (seed: Int) {
  expect_plausible_vehicles(queue_log_for(seed))
}

fn expect_plausible_vehicles(log: Log) {
  vehicles = log.survey().vehicles
  expect vehicles.map(vehicle => vehicle.time_us).is_sorted()

  for vehicle in vehicles {
    sign = if vehicle.direction is :a_to_b { 1 } else { -1 }
    transits_us = vehicle.axles.map(axle => sign * (axle.b_us - axle.a_us))
    expect 2 <= transits_us.size <= 16
    expect vehicle.axles.all(axle => max(axle.a_us, axle.b_us) - vehicle.time_us <= 30_000_000)
    expect transits_us.all(transit_us => {
      5 * transit_us <= 3600 * log.site.hose_gap_mm <= 250 * transit_us
    })

    expect vehicle.spacings_mm.all(spacing => 500 <= spacing <= log.site.max_spacing_mm)
    for at in 1..transits_us.size {
      expect 2 * max(transits_us[at - 1], transits_us[at])
        <= 3 * min(transits_us[at - 1], transits_us[at])
    }
  }
}

test "no two axles in one direction are within bounce_us on both hoses" (seed: Int) {
  var log = log_for(seed)
  delay_us = seed.floor_mod(log.site.bounce_us + 1)
  bounces = log.stream.map(pulse => Pulse { ..pulse, time_us: pulse.time_us + delay_us })
  log.stream = in_order(log.stream + bounces)

  axles = log.survey().vehicles.flat_map(vehicle => vehicle.axles)
  for at, axle in axles {
    for other in axles[..at] {
      apart_us = max((other.a_us - axle.a_us).abs(), (other.b_us - axle.b_us).abs())
      expect other.direction() != axle.direction() or apart_us > log.site.bounce_us
    }
  }
}

test "the quarters cover the survey, and count what was reported in them" (seed: Int) {
  log = log_for(seed)
  report = log.survey()

  var from_us = log.start_us
  end_us = log.end_us()
  for quarter in report.quarters {
    expect quarter.from_us == from_us
    expect quarter.to_us == min(from_us - from_us % quarter_us + quarter_us, end_us)
    expect quarter.unexplained
      == report.unexplained.count(pulse => from_us <= pulse.time_us < quarter.to_us)

    for (direction, flow) in [
      (Direction.a_to_b, quarter.a_to_b),
      (Direction.b_to_a, quarter.b_to_a),
    ] {
      passed = report.vehicles.filter(vehicle => {
        vehicle.direction == direction and from_us <= vehicle.time_us < quarter.to_us
      })

      expect flow.vehicles == passed.size
      expect flow.vehicles == flow.unclassified + flow.by_class.sum(count => count.vehicles)
      for count in flow.by_class {
        expect count.vehicles == passed.count(vehicle => vehicle.class_id == count.class_id)
      }
    }

    from_us = quarter.to_us
  }

  expect from_us == end_us
}

// The pulses that count as hits, and those that come too soon after one.
fn hits_and_echoes(log: Log) -> (List<Pulse>, List<Pulse>) {
  var hits = List<Pulse>(), echoes = List<Pulse>()
  for pulse in log.stream {
    is_echo =
      hits.any(hit => hit.hose == pulse.hose and pulse.time_us - hit.time_us <= log.site.bounce_us)
    if is_echo { echoes.push(pulse) } else { hits.push(pulse) }
  }

  (hits, echoes)
}

test "a pulse that's in no axle is a bounce just when it follows a hit" (seed: Int) {
  log = log_for(seed)
  report = log.survey()
  (hits, echoes) = hits_and_echoes(log)
  for (listed, allowed) in [(report.bounces, echoes), (report.unexplained, hits)] {
    for pulse in listed {
      expect listed.count(other => other == pulse) <= allowed.count(other => other == pulse)
    }
  }
}

// Hoses that each rattle for up to 70 s, perhaps with a few lulls, while some cars pass.
fn rattling_log_for(seed: Int) -> Log {
  var rng = random.new(seed)
  site = Settings { ..wary_site, bounce_us: pick(edit rng, [20_000, 50_000]) }
  var stream = pulses_of(List.filled_by(8, _ => Trip { time_us: rng.below(70_000_000) }))
  for hose in Hose.all {
    var time_us = pick(edit rng, [0, 29_900_000]) + rng.below(100_000)
    end_us = time_us + pick(edit rng, [1_000_000, 35_000_000, 70_000_000])
    while time_us < end_us {
      stream.push(Pulse { hose, time_us })
      is_lull = rng.chance(0.001)
      time_us += if is_lull { site.bounce_us + 1 } else { rng.between(1, site.bounce_us) }
    }
  }

  Log { site, start_us: 0, stream: in_order(stream) }
}

// The times at which a hose could have felt a wheel: its first eight hits since it was last quiet,
// and the first three pulses after each of those.
fn wheel_times(log: Log, hose: Hose) -> Set<Int> {
  var times_us = Set<Int>(), spell = List<List<Int>>(), last_us = 0
  for pulse in log.stream.filter(pulse => pulse.hose == hose) {
    if pulse.time_us - last_us > log.site.bounce_us { spell.clear() }
    last_us = pulse.time_us
    if spell.is_empty() or last_us - spell[spell.size - 1][0] > log.site.bounce_us {
      spell.push([])
    }

    spell[spell.size - 1].push(last_us)
    if spell.size <= 8 and spell[spell.size - 1].size <= 4 { times_us.add(last_us) }
  }

  times_us
}

test "no axle is made of a hose's chatter or ringing, however long it lasts" (seed: Int) {
  log = rattling_log_for(seed)
  (on_a, on_b) = (wheel_times(log, :a), wheel_times(log, :b))
  for vehicle in log.survey().vehicles {
    expect vehicle.axles.all(axle => on_a.has(axle.a_us) and on_b.has(axle.b_us))
  }
}

// Each time that a hose was silent through enough hits on the other.
fn outages_in(log: Log) -> List<Outage> {
  var found = List<Outage>()
  (hits, _) = hits_and_echoes(log)
  runs = hits.chunks_by(hit => hit.hose)
  for at, run in runs {
    if run.size < log.site.outage_hits { continue }
    from_us = if at == 0 { log.start_us } else { runs[at - 1][runs[at - 1].size - 1].time_us }
    to_us = if at + 1 == runs.size { log.end_us() } else { runs[at + 1][0].time_us }
    found.push(Outage { hose: if run[0].hose is :a { :b } else { :a }, from_us, to_us })
  }

  found
}

test "a quarter is marked as failed just when it overlaps a hose's silence" (seed: Int) {
  log = log_for(seed)
  report = log.survey()
  expected = outages_in(log)

  expect report.outages == expected
  for quarter in report.quarters {
    overlaps =
      expected.any(outage => outage.from_us < quarter.to_us and quarter.from_us <= outage.to_us)
    expect (quarter.reliability is :hose_failed) == overlaps
  }
}

test "a hose is named as failed just while the latest hits are all on the other" (seed: Int) {
  log = log_for(seed)
  (hits, _) = hits_and_echoes(log)
  var counter = Counter.new(log.site, log.start_us), heard = 0
  for pulse in log.stream {
    _ = counter.push(pulse.hose, pulse.time_us)
    if hits.get(heard) == pulse { heard += 1 }

    latest = hits[..heard].last_items(min(log.site.outage_hits, heard))
    for hose in Hose.all {
      is_silent = heard >= log.site.outage_hits and latest.all(hit => hit.hose != hose)
      expect (counter.failed_hose() == hose) == is_silent
    }
  }
}

test "any other quarter is noisy, partial or reliable, by what was reported in it" (seed: Int) {
  expect_right_marks(log_for(seed))
}

test "a quarter that has a long queue in it is marked by the same rule" (seed: Int) {
  expect_right_marks(queue_log_for(seed))
}

fn expect_right_marks(log: Log) {
  report = log.survey()
  for quarter in report.quarters {
    if quarter.reliability is :hose_failed { continue }
    (from_us, to_us) = (quarter.from_us, quarter.to_us)
    strays = report.unexplained.count(pulse => from_us <= pulse.time_us < to_us)
    var doubtful = strays, trusted = 0
    for vehicle in report.vehicles.filter(vehicle => from_us <= vehicle.time_us < to_us) {
      if vehicle.class_id is not none or vehicle.axles.size < 4 {
        trusted += 2 * vehicle.axles.size
      } else {
        doubtful += 2 * vehicle.axles.size
      }
    }

    if doubtful >= 2 and F64(doubtful) / F64(doubtful + trusted) > 0.05 {
      expect quarter.reliability is :noisy
    } else if from_us % quarter_us != 0 or to_us % quarter_us != 0 {
      expect quarter.reliability is :partial
    } else {
      expect quarter.reliability is :reliable
    }
  }
}

test "a quarter has each class once, in the table's order, and its mean speeds" (seed: Int) {
  log = log_for(seed)
  report = log.survey()
  class_ids = Set.of(log.site.classes.map(row => row.class_id)).keys()
  for quarter in report.quarters {
    for direction in Direction.all {
      flow = if direction is :a_to_b { quarter.a_to_b } else { quarter.b_to_a }
      expect flow.by_class.map(count => count.class_id) == class_ids

      var total_kmh = 0.0
      for vehicle in report.vehicles {
        if vehicle.direction == direction and quarter.from_us <= vehicle.time_us < quarter.to_us {
          total_kmh += vehicle.speed_kmh
        }
      }

      match flow.mean_speed_kmh {
        some(mean_kmh) => expect (mean_kmh - total_kmh / F64(flow.vehicles)).abs() < 1e-9
        none => expect flow.vehicles == 0
      }
    }
  }
}

test "each pulse is reported within a minute, and those in no axle come in order" (seed: Int) {
  log = log_for(seed)
  var before_us = log.start_us
  for Call { time_us: now, report } in log.calls(:before_each_pulse(2)) {
    // None was a minute old yet at the call before, or it would have been due then.
    expect report.vehicles.all(vehicle => before_us - vehicle.time_us < 60_000_000)
    expect (report.bounces + report.unexplained).all(
      pulse => before_us - pulse.time_us < 60_000_000
    )
    before_us = now
  }

  all = log.survey()
  expect all.bounces.map(pulse => pulse.time_us).is_sorted()
  expect all.unexplained.map(pulse => pulse.time_us).is_sorted()
}

test "a quarter is held back over a minute only while a hose's silence is in doubt" (seed: Int) {
  log = log_for(seed)
  (hits, _) = hits_and_echoes(log)
  var counter = Counter.new(log.site, log.start_us), reported_us = log.start_us
  var heard = 0, heard_us = [log.start_us, log.start_us]
  for pulse in log.stream {
    reported_us = counter.push(pulse.hose, pulse.time_us).quarters.last()?.to_us else reported_us
    if hits.get(heard) == pulse {
      heard += 1
      heard_us[Int(pulse.hose)] = pulse.time_us
    }

    next_end_us = (reported_us + 1).round_up(quarter_us)
    is_in_doubt = counter.failed_hose() is none and min(heard_us[0], heard_us[1]) < next_end_us
    expect is_in_doubt or pulse.time_us - next_end_us < 60_000_000
  }
}

test "calling advance between pulses changes no result" (seed: Int) {
  log = log_for(seed)
  expect log.survey(:before_each_pulse(3)) == log.survey()
}

test "calling advance moves no cut in a long queue" (seed: Int) {
  log = queue_log_for(seed)
  expect log.survey(:before_each_pulse(3)) == log.survey()
}

test "waiting before the end of a survey moves no cut in a long queue" (seed: Int) {
  log = queue_log_for(seed)
  var counter = Counter.new(log.site, log.start_us)
  for pulse in log.stream { _ = counter.push(pulse.hose, pulse.time_us) }

  var patient = copy counter, vehicles = List<Vehicle>()
  for seconds in 0..=seed.floor_mod(70) {
    vehicles.extend(patient.advance(log.end_us() + seconds * 1_000_000).vehicles)
  }

  expect vehicles + patient.finish().vehicles == counter.finish().vehicles
}

// A slow line of alike trucks, whose gaps could be wheelbases too. It may last up to a minute.
fn random_line(edit rng: random.Rng, site: Settings, start_us: Int) -> List<Pulse> {
  (wheelbase_mm, gap_mm) = (rng.between(4300, 7400), rng.between(3100, 7400))
  lead = Trip {
    time_us: start_us,
    kmh: 5.5 + 6.0 * rng.float(),
    direction: Direction.all[rng.below(2)],
    spacings_mm: [wheelbase_mm],
  }

  trips = List.filled_by(rng.between(4, 8), at => {
    Trip { ..lead, time_us: lead.time_after(at * (wheelbase_mm + gap_mm)) }
  })

  pulses_of(trips, site.hose_gap_mm)
}

fn random_traffic(edit rng: random.Rng, site: Settings, start_us: Int) -> List<Pulse> {
  match rng.below(4) {
    0 => random_stream(edit rng, site, start_us)
    1 => random_queues(edit rng, site, start_us)
    else => random_line(edit rng, site, start_us)
  }
}

test "the pulses that follow 20 s without any give the same vehicles, whatever came before" (
  seed: Int,
) {
  var rng = random.new(seed)
  site = Settings { hose_gap_mm: pick(edit rng, [100, 1000, 1000, 6000]), classes: class_table }
  past = random_traffic(edit rng, site, 0)
  before = past.first_items(pick(edit rng, [1, 4, 10, 100, past.size]))
  pause_us = 20_000_000 + pick(edit rng, [0, 1, 5_000_000, 9_000_000, 30_000_000])
  resume_us = (before.last()?.time_us else 0) + pause_us
  after = random_traffic(edit rng, site, resume_us)

  both = survey(before + after, site)
  expect both.vehicles.filter(vehicle => vehicle.time_us >= resume_us)
    == survey(after, site).vehicles
}

// A drawn stream at a site with a limit. Some of its pauses are stretched to about that limit or
// well past it, or to end as a quarter turns.
fn silent_log_for(seed: Int) -> Log {
  var rng = random.new(seed)
  (site, drawn_us) = site_and_start(edit rng)
  start_us = min(drawn_us, (1 << 59) - (1 << 42))
  limit_us = pick(edit rng, [quarter_us, quarter_us + 1, 1_234_567_890, 8 * quarter_us])

  var stream = List<Pulse>(), before_us = start_us, time_us = start_us
  for pulse in random_stream(edit rng, site, start_us) {
    to_turn_us = (time_us + limit_us).round_up(quarter_us) - time_us
    stretches_us = [limit_us, limit_us + 1, 3 * limit_us, to_turn_us - 1, to_turn_us]
    time_us += if rng.chance(0.03) {
      pick(edit rng, stretches_us)
    } else {
      pulse.time_us - before_us
    }

    before_us = pulse.time_us
    stream.push(Pulse { ..pulse, time_us })
  }

  Log { site: Settings { ..site, max_silence_us: limit_us }, start_us, stream }
}

// Whether a silence that's long by `now` touches the quarter that this time is in.
fn Log.is_silent_at(self, time_us: Int, now: Int) -> Bool {
  ends_us = [@start_us] + @stream.map(pulse => min(pulse.time_us, now)) + [now]
  for at in 1..ends_us.size {
    is_long = ends_us[at] - ends_us[at - 1] > @site.max_silence_us
    if is_long
        and ends_us[at - 1] / quarter_us <= time_us / quarter_us <= ends_us[at] / quarter_us {
      return true
    }
  }

  false
}

test "a limit changes just the marks of the quarters that a long silence touches" (seed: Int) {
  log = silent_log_for(seed)
  (report, plain) =
    (log.survey(), Log { ..log, site: Settings { ..log.site, max_silence_us: 0 } }.survey())
  expect (report.vehicles, report.bounces, report.unexplained, report.outages)
    == (plain.vehicles, plain.bounces, plain.unexplained, plain.outages)

  expect report.quarters.size == plain.quarters.size
  for at, quarter in report.quarters {
    expect Quarter { ..quarter, reliability: plain.quarters[at].reliability } == plain.quarters[at]
    if log.is_silent_at(quarter.from_us, log.end_us() - 1) {
      expect quarter.reliability is :silent | :hose_failed
    } else {
      expect quarter.reliability == plain.quarters[at].reliability
    }
  }
}

test "with a limit, a quarter is hose_failed just when its outage had shown by its report" (
  seed: Int,
) {
  log = silent_log_for(seed)
  for at, Call { report, .. } in log.calls(:before_each_pulse(1)) {
    if report.quarters.is_empty() { continue }

    // Every second call is a push.
    so_far = Log { ..log, stream: log.stream[..(at + 1) / 2] }
    shown = outages_in(so_far)
    for quarter in report.quarters {
      expect (quarter.reliability is :hose_failed) == shown.any(outage => {
        is_open = outage.to_us == so_far.end_us()
        outage.from_us < quarter.to_us and (is_open or quarter.from_us <= outage.to_us)
      })
    }
  }
}

test "a long silence's quarter waits at most a minute, once it's the next to report" (seed: Int) {
  log = silent_log_for(seed)
  var reported_us = log.start_us
  for Call { time_us: now, report } in log.calls(:before_each_pulse(4)) {
    reported_us = report.quarters.last()?.to_us else reported_us
    is_overdue = now - (reported_us + 1).round_up(quarter_us) >= 60_000_000
    expect not (is_overdue and log.is_silent_at(reported_us, now))
  }
}

test "calling advance in a long silence changes no result" (seed: Int) {
  log = silent_log_for(seed)
  expect log.survey(:before_each_pulse(3)) == log.survey()
}
