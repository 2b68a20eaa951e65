// Lemmas on counting axles and their pulses, however they're grouped. None of this runs.

import ./pulses { Axle, Direction, Pulse, uses_of }
import ./vehicles { Vehicle, axles_of }

pub proof fn count_by_vehicle(all: [Vehicle], axle: Axle) {
  claim axles_of(all).count_of(axle) == all.sum(vehicle => vehicle.axles.count_of(axle))
}

pub proof fn count_by_group(groups: [List<Axle>], axle: Axle) {
  claim groups.flat_map(axles => axles).count_of(axle) == groups.sum(axles => axles.count_of(axle))
}

pub proof fn uses_by_vehicle(all: [Vehicle], pulse: Pulse) {
  claim all.sum(vehicle => uses_of(pulse, vehicle.axles)) == uses_of(pulse, axles_of(all))
}

pub proof fn uses_by_group(groups: [List<Axle>], pulse: Pulse) {
  claim groups.sum(axles => uses_of(pulse, axles))
    == uses_of(pulse, groups.flat_map(axles => axles))
}

pub proof fn order_keeps_axles(after: [Vehicle], before: [Vehicle]) {
  require is_permutation(after, before)
  claim is_permutation(axles_of(after), axles_of(before))

  // Each count is a sum over the vehicles, which their order doesn't change.
  prove every axle: Axle {
    axles_of(after).count_of(axle) == axles_of(before).count_of(axle)
  } by {
    count_by_vehicle(after, axle)

    // The same holds of the old order.
    count_by_vehicle(before, axle)

    // And the two sums have the same terms.
    permutation_sum(after, before, vehicle => vehicle.axles.count_of(axle))
  }
}

pub proof fn lanes_keep_axles(all: [Vehicle], direction: Direction) {
  claim is_permutation(
    axles_of(all.filter(whole => whole.direction == direction))
      + axles_of(all.filter(whole => whole.direction != direction)),
    axles_of(all),
  )

  near = all.filter(whole => whole.direction == direction)
  far = all.filter(whole => whole.direction != direction)

  // Each vehicle is in just one of the lanes.
  permutation_partition(
    all,
    whole => whole.direction == direction,
    whole => whole.direction != direction,
  )
  order_keeps_axles(near + far, all)
}

// The vehicles from `first` up to `end` in one direction can give way to others with the same
// axles.
pub proof fn swap_keeps_axles(
  all: [Vehicle],
  first: Int,
  end: Int,
  parts: [Vehicle],
  direction: Direction,
) {
  require 0 <= first <= end <= all.size

  spec stretch = all[first..end]

  require axles_of(parts) == axles_of(stretch.filter(other => other.direction == direction))

  claim is_permutation(
    axles_of(
      all[..first] + parts + stretch.filter(other => other.direction != direction) + all[end..]
    ),
    axles_of(all),
  )

  lanes_keep_axles(stretch, direction)
  prove axles_of(all) == axles_of(all[..first]) + axles_of(stretch) + axles_of(all[end..])
}
