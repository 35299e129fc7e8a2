// A slow, plain version of the growth model and the spread of sizes, from README.md and the
// equations at the top of sugar.stet. It calls none of the program's code, and solves them another
// way.
import math { pi }
import ./tree { Description }

// Returns the grams that each apple reaches, given the apples on each cluster of each branch.
pub fn apple_grams(described: Description, kept: [List<Int>]) -> List<List<F64>> {
  growth = described.growth
  half = growth.half_saturation
  levels = settle(described, kept)
  List.filled_by(kept.size, at => kept[at].map(apples => {
    speed = levels[at] / (levels[at] + half) * (1.0 + half)
    F64(growth.fruitlet_grams) + speed * best_gain(described, apples)
  }))
}

// The most sugar that the leaves can spare between now and harvest, in grams.
pub fn season_sugar(described: Description) -> F64 {
  sunlit_m2 = described.branches.sum(branch => branch.leaf_m2 * branch.sunlight)
  sunlit_m2 * described.growth.leaf_sugar_grams_per_m2_day * F64(described.growth.days_to_harvest)
}

pub data Portion { apples: F64, milligrams: F64 }

// Returns the share of an apple that's lighter than `edge`, by adding up thin slices of the curve.
// Both weights are in milligrams.
pub fn lighter_than(edge: Int, average: Int, spread: F64) -> Portion {
  deviation = spread * F64(average)
  if deviation == 0.0 {
    apples = if average < edge { 1.0 } else { 0.0 }
    return Portion { apples, milligrams: apples * F64(average) }
  }

  all = slices_up_to(3.0, F64(average), deviation).apples
  some_of =
    slices_up_to((F64(edge - average) / deviation).clamp(-3.0, 3.0), F64(average), deviation)
  Portion { apples: some_of.apples / all, milligrams: some_of.milligrams / all }
}

// Simpson's rule, from three standard deviations below the average to `end`.
fn slices_up_to(end: F64, average: F64, deviation: F64) -> Portion {
  slices = 400
  width = (end + 3.0) / F64(slices)
  var total = Portion { apples: 0.0, milligrams: 0.0 }
  for at in 0..=slices {
    z = F64(at) * width - 3.0
    times = if at == 0 or at == slices { 1.0 } else if at % 2 == 1 { 4.0 } else { 2.0 }
    apples = times * width * (-z * z / 2.0).exp()
    total.apples += apples
    total.milligrams += apples * (average + z * deviation)
  }

  total
}

// Returns the position of the branch that this one grows from, or none for the trunk.
pub fn parent(described: Description, at: Int) -> Int? {
  name = try described.branches[at].grows_from
  described.branches.find_where(branch => branch.name == name)
}

// The grams that each apple of a cluster would gain in saturated sap.
fn best_gain(described: Description, apples: Int) -> F64 {
  growth = described.growth
  single = F64(growth.full_size_grams) - F64(growth.fruitlet_grams)
  single / (1.0 + growth.cluster_crowding * F64(max(apples - 1, 0)))
}

// Balances one branch at a time against its neighbors, until none moves.
fn settle(described: Description, kept: [List<Int>]) -> List<F64> {
  growth = described.growth
  half = growth.half_saturation

  var joins = List.filled(kept.size, List<(Int, F64)>())
  for at, branch in described.branches {
    limb = parent(described, at) else continue
    area_cm2 = pi * branch.diameter_mm * branch.diameter_mm / 400.0
    conductance = growth.wood_conductance * area_cm2 / branch.length_m
    joins[at].push((limb, conductance))
    joins[limb].push((at, conductance))
  }

  appetites = kept.map(clusters => {
    gain = clusters.sum(apples => F64(apples) * best_gain(described, apples))
    gain * growth.sugar_fraction / F64(growth.days_to_harvest) * (1.0 + half)
  })

  var levels = List.filled(kept.size, 0.0)
  loop {
    var moved = 0.0
    for at, branch in described.branches {
      // The leaves and the wood bring in `gives - stiffness * level`, and the fruit take
      // `appetite * level / (level + half)`. Setting those equal gives a quadratic.
      var gives = branch.leaf_m2 * branch.sunlight * growth.leaf_sugar_grams_per_m2_day
      var stiffness = gives
      for (neighbor, conductance) in joins[at] {
        gives += conductance * levels[neighbor]
        stiffness += conductance
      }

      if gives == 0.0 { continue }
      b = stiffness * half + appetites[at] - gives
      level = ((b * b + 4.0 * stiffness * gives * half).sqrt() - b) / (2.0 * stiffness)
      moved = max(moved, (level - levels[at]).abs())
      levels[at] = level
    }

    if moved < 1e-14 { return levels }
  }
}
