// The steady sharing of sugar between leaves and fruit, along a branching tree.
//
// Each branch is a pool of sap, whose sugar level runs from 0 (empty) to 1 (saturated). Each day:
// - its leaves add `supply * (1 - level)`, so they send less as sugar backs up,
// - its fruit take `demand * growth_rate(level)`, and
// - `(level - parent's level) / resistance` flows through its wood to its parent.
// The steady levels are those at which the three cancel in every pool.

pub data Pool {
  parent: Size,     // This is an earlier pool. The first pool is the trunk, and ignores it.
  resistance: F64,  // the drop in level that it takes to move a gram a day to the parent
  supply: F64,      // grams a day that the leaves send into empty sap
  demand: F64,      // grams a day that the fruit take from saturated sap
}

const tolerance = 1e-9
const max_rounds = 200

// Returns how fast fruit grow at a sugar level, from 0 in empty sap to 1 in saturated sap. This is
// a Michaelis-Menten curve.
pub fn growth_rate(level: F64, half_saturation: F64) -> F64 {
  level * (1.0 + half_saturation) / (level + half_saturation)
}

// A straight-line estimate of what a limb sends toward the trunk: `surplus - slope * level`.
data Outflow { surplus: F64, slope: F64 }

// Returns each pool's steady sugar level, by Newton's method. The growth curve is concave, so from
// empty sap the levels only rise, and never overshoot.
pub fn steady_levels(pools: [Pool], half_saturation: F64) -> List<F64> {
  claim result.size == pools.size

  var levels = List.filled(pools.size, 0.0)
  for _ in 0..max_rounds {
    if refine(edit levels, pools, half_saturation) <= tolerance { return levels }
  }

  panic("the sugar levels settle within a few dozen rounds")
}

// Replaces each pool's growth curve with its tangent, and solves the linear system that's left in
// two sweeps. Returns the furthest that any level moved.
fn refine(edit levels: [F64], pools: [Pool], half_saturation: F64) -> F64 {
  var outflows = List.filled_by(pools.size, at => tangent(pools[at], levels[at], half_saturation))

  // From the tips inward, restate each limb's outflow in terms of its parent's level.
  for at in reverse 1..pools.size {
    pool = pools[at]
    outflow = outflows[at]
    passed = 1.0 / (1.0 + outflow.slope * pool.resistance)
    outflows[pool.parent].surplus += outflow.surplus * passed
    outflows[pool.parent].slope += outflow.slope * passed
  }

  // Nothing leaves the trunk, which fixes its level, and each other level follows from its
  // parent's.
  var movement = 0.0
  for at, pool in pools {
    outflow = outflows[at]
    level = if at > 0 {
      (levels[pool.parent] + outflow.surplus * pool.resistance)
        / (1.0 + outflow.slope * pool.resistance)
    } else if outflow.slope > 0.0 {
      outflow.surplus / outflow.slope
    } else {
      0.0  // The tree has no leaves and no fruit.
    }

    movement = max(movement, (level - levels[at]).abs())
    levels[at] = level
  }

  movement
}

// Returns the tangent, at this level, of what a pool's leaves add less what its fruit take.
fn tangent(pool: Pool, level: F64, half_saturation: F64) -> Outflow {
  saturation = level + half_saturation
  scale = pool.demand * (1.0 + half_saturation) / (saturation * saturation)
  Outflow {
    surplus: pool.supply - scale * level * level,
    slope: pool.supply + scale * half_saturation,
  }
}
