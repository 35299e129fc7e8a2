// A limb's heavy load: its load, plus a margin of two standard deviations for the chance that its
// apples turn out large. A margin is a square root, so it's kept squared, which needs no rounding.
part proofs/margins

import ./crop { BranchCrop, Crop, is_crop_of, is_on }
import ./grades { Grams }
import ./tree { Tree }

// The square of 2 × size_spread × the square root of the sum of the squared weights of every apple
// on a limb or beyond it. The spread's units are thousandths, so the margin's are micrograms.
pub spec fn squared_margin(tree: Tree, branches: [BranchCrop], limb: Int) -> Int {
  twice_spread = 2 * tree.growth.size_spread.units
  twice_spread * twice_spread * squares_on(tree, branches, limb)
}

pub spec fn squares_on(tree: Tree, branches: [BranchCrop], limb: Int) -> Int {
  range_list(0, branches.size).sum(at => {
    if is_on(tree.parents, at, limb) and branches.get(at) is some(own) { squares(own) } else { 0 }
  })
}

pub spec fn squares(branch: BranchCrop) -> Int {
  branch.clusters.sum(cluster => cluster.kept * cluster.apple.units * cluster.apple.units)
}

// Whether a limb's load and its margin come to no more than `limit`. Both weights are milligrams.
pub spec fn is_within(load: Int, squared_margin: Int, limit: Int) -> Bool {
  room = 1_000 * (limit - load)
  room >= 0 and squared_margin <= room * room
}

// Whether `heavy` is a limb's heavy load, rounded down to a milligram.
pub spec fn is_heavy_load(tree: Tree, picked: Crop, limb: Int, heavy: Int) -> Bool {
  load = picked.loads.get(limb) else return false
  margin = 1_000 * (heavy - load.units)
  margin >= 0
    and margin * margin
      <= squared_margin(tree, picked.branches, limb)
      < (margin + 1_000) * (margin + 1_000)
}

pub fn squared_margins(tree: Tree, branches: [BranchCrop]) -> List<i128> {
  proved require branches.size == tree.branches.size
  claim result.size == branches.size
  claim every limb, margin in result { margin == squared_margin(tree, branches, limb) }

  var totals = branches.map(
    own => own.clusters.sum(
      cluster => i128(cluster.kept * cluster.apple.units * cluster.apple.units)
    )
  )
  spec start = totals
  for at in reverse 1..totals.size {
    invariant every limb in 0..totals.size {
      gathered(tree.parents, totals, limb, at) == gathered(tree.parents, start, limb, start.size)
    }

    spec before = totals
    totals[tree.parents[at]] += totals[at]
    prove every limb in 0..totals.size {
      gathered(tree.parents, totals, limb, at) == gathered(tree.parents, before, limb, at + 1)
    } by {
      move_inward(tree.parents, before, totals, limb, at)
    }
  }

  prove every limb, total in totals { total == gathered(tree.parents, totals, limb, 1) }
  prove every at, own in branches { start[at] == squares(own) }
  prove every limb, total in totals { total == squares_on(tree, branches, limb) }

  twice_spread = 2 * tree.growth.size_spread.units
  totals.map(total => twice_spread * twice_spread * total)
}

// Returns each limb's heavy load, rounded down to a milligram. That's close enough for the report,
// which shows the nearest hundredth of a kilogram, and for the search to tell how far a crop is
// over its limits. Whether it's over them at all is decided from the squared margins, with no
// rounding.
pub fn loads(tree: Tree, picked: Crop) -> List<Grams> {
  proved require is_crop_of(tree, picked)
  claim result.size == tree.branches.size
  claim every limb, heavy in result { is_heavy_load(tree, picked, limb, heavy.units) }

  margins = squared_margins(tree, picked.branches)
  List.filled_by(
    margins.size,
    limb => picked.loads[limb] + Grams.units(square_root(margins[limb] / 1_000_000)),
  )
}

// Rounds down. Int.isqrt would do, but a strong limb's squared margin doesn't fit in an Int.
fn square_root(square: i128) -> Int {
  require 0 <= square < i128(1) << 120
  claim result >= 0 and result * result <= square < (result + 1) * (result + 1)

  var low = 0, high = 1 << 60
  while high - low > 1 {
    // The root stays between the two.
    invariant 0 <= low < high and low * low <= square < high * high

    middle = low + (high - low) / 2
    if i128(middle) * middle <= square { low = middle } else { high = middle }
  }

  low
}
