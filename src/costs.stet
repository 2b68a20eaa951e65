// Weighs the evidence for each way of reading some pulses. A cost is roughly the negative logarithm
// of a likelihood, so costs add up, the cheapest reading is the likeliest, and a difference of 3 is
// odds of about 20 to 1. The weights were chosen on simulated traffic.

import ./classes { ClassRow }
import ./pulses { Axle, Signal }
import ./vehicles { speed_kmh }

// Paid once for each vehicle, so that a trailer that fits the table stays with its car.
pub const vehicle = 3.0

// Paid for an axle that's between the hoses together with an oncoming one. It's rare, and without
// this, two alike cars in a row could be read as two trucks passing each other.
pub const crossing = 2.0

// Paid for a pulse that's in no axle. All else being equal, an echo is better left as a bounce.
pub fn leaving_out(signal: Signal) -> F64 {
  if signal.is_echo { -1.0 } else { 7.5 }
}

// Paid for the pulse that will end an axle, and paid back when the search reaches it. An axle that
// ends in an echo usually leaves out the hit before it. Until the search got there, such readings
// would look as good as the right one, and crowd out those that really differ.
pub fn deposit(signal: Signal) -> F64 {
  if signal.is_echo { 8.0 } else { 0.0 }
}

// A slow axle can choose its two pulses from a longer time, so it's more easily a coincidence.
pub fn slowness(axle: Axle, hose_gap_mm: Int) -> F64 {
  max((50.0 / speed_kmh(axle, hose_gap_mm)).ln(), 0.0)
}

// A vehicle's axles go at the same speed, apart from errors in timing and what it gained or lost
// between them, while a follower's speed is its own. This weighs `next` as the next axle of a
// vehicle that so far goes from `front` to `back`.
pub fn speed_change(front: Axle, back: Axle, next: Axle, hose_gap_mm: Int) -> F64 {
  back_kmh = speed_kmh(back, hose_gap_mm)
  next_kmh = speed_kmh(next, hose_gap_mm)
  seconds = seconds_between(back, next)
  from_timing = usual_timing_error_us / F64(back.transit_us())
  from_driving = usual_kmh_per_second * seconds / back_kmh
  usual_error = (usual_speed_error.powi(2) + from_timing.powi(2) + from_driving.powi(2)).sqrt()
  if_steady = surprise(next_kmh / back_kmh - 1.0, usual_error)
  if front == back { return if_steady }

  // A vehicle that was braking or speeding up may well go on doing so.
  kmh_per_second = (back_kmh - speed_kmh(front, hose_gap_mm)) / seconds_between(front, back)
  min(
    if_steady,
    surprise((next_kmh - kmh_per_second * seconds) / back_kmh - 1.0, usual_error) + 0.5,
  )
}

// This is Student's distribution, whose long tails allow for the odd large error.
fn surprise(error: F64, usual_error: F64) -> F64 {
  2.5 * (1.0 + (error / usual_error).powi(2) / 4.0).ln()
    + (usual_error / usual_speed_error).ln() / 2.0
}

const usual_speed_error = 0.01
const usual_timing_error_us = 500.0
const usual_kmh_per_second = 2.0

// Drivers leave some time and some room behind the vehicle in front, and a trailer leaves neither.
pub fn following(leader_back: Axle, follower_front: Axle, hose_gap_mm: Int) -> F64 {
  seconds = seconds_between(leader_back, follower_front)
  meters = seconds * speed_kmh(follower_front, hose_gap_mm) / 3.6
  8.0 * max(1.0 - min(seconds / comfortable_seconds, meters / comfortable_meters), 0.0)
}

const comfortable_seconds = 0.7
const comfortable_meters = 4.0

// The least that a vehicle which begins with these spacings will pay for its shape.
pub fn shape_so_far(rows: [ClassRow], spacings_mm: [Int]) -> F64 {
  if rows.any(row => row.begins_with(spacings_mm)) { 0.0 } else { unlisted(spacings_mm) }
}

pub fn final_shape(rows: [ClassRow], spacings_mm: [Int]) -> F64 {
  if classes.classify(rows, spacings_mm) is none { unlisted(spacings_mm) } else { 0.0 }
}

// A shape that isn't in the table is rare, and more so if it has a gap that's long enough to be the
// road between two vehicles.
fn unlisted(spacings_mm: [Int]) -> F64 {
  var cost = 5.0
  for spacing in spacings_mm { cost += 0.8 * max(F64(spacing) / 1000.0 - 4.0, 0.0) }
  cost
}

fn seconds_between(front: Axle, back: Axle) -> F64 {
  F64(back.entry_us() - front.entry_us()) / 1_000_000.0
}
