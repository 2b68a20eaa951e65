// Reads the waiting signals as vehicles, by a search and then by cutting what it ran together.

import ./axle_counts
import ./cutoffs { count_before_pause }
import ./lanes { Lanes, fewer_are_in_file, is_in_file }
import ./lines
import ./pulses { Axle, Pulse, Signal, copies_of, uses_of }
import ./search
import ./settings { Settings }
import ./vehicles { Vehicle, axles_of }

// Returns them in the order that they arrived. `reported` has the axles of earlier searches.
pub fn propose_vehicles(signals: [Signal], reported: Lanes, site: Settings) -> List<Vehicle> {
  claim is_permutation(
    axles_of(result),
    search.find_vehicles(signals[..count_before_pause(signals, site)], reported, site)
      .flat_map(axles => axles),
  )
  claim every vehicle in result { vehicle.is_sound(site) }
  claim is_in_file(reported.axles + axles_of(result), reported.bounce_us)
  claim every pulse: Pulse {
    result.sum(vehicle => uses_of(pulse, vehicle.axles)) <= copies_of(pulse, signals)
  }

  groups = search.find_vehicles(signals[..count_before_pause(signals, site)], reported, site)
  spec searched = groups
  proposed = lines.vehicles_in(groups, site)
  prove every pulse: Pulse {
    proposed.sum(vehicle => uses_of(pulse, vehicle.axles))
      == searched.sum(axles => uses_of(pulse, axles))
  } by {
    axle_counts.uses_by_vehicle(proposed, pulse)
    axle_counts.uses_by_group(searched, pulse)
  }

  proof fewer_are_in_file(
    reported.axles + axles_of(proposed),
    reported.axles + searched.flat_map(axles => axles),
    reported.bounce_us,
  )

  proposed
}

// The proposed vehicles are still in single file without those after the cutoff.
pub proof fn due_are_in_file(lanes: Lanes, all: [Vehicle], cutoff_us: Int) {
  require is_in_file(lanes.axles + axles_of(all), lanes.bounce_us)

  spec due = all.filter(vehicle => vehicle.time_us < cutoff_us)
  claim is_in_file(lanes.axles + axles_of(due), lanes.bounce_us)

  prove every axle: Axle { axles_of(due).count_of(axle) <= axles_of(all).count_of(axle) } by {
    axle_counts.count_by_vehicle(due, axle)

    // Both counts are sums over the vehicles, and the first has fewer terms.
    axle_counts.count_by_vehicle(all, axle)
  }

  fewer_are_in_file(lanes.axles + axles_of(due), lanes.axles + axles_of(all), lanes.bounce_us)
}
