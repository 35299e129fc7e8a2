// Heavily cropped trees, whose scaffolds have like laterals, with a fixed count on a weak tip.
import json
import random
import ./crop { Crop }
import ./grades { Worth }
import ./heavy
import ./limbs
import ./orchard { fixed }
import ./tree { Branch, ClusterSize, Description, FixedCount, Kilograms, Load, Tree }

const plain: Str = embed "../examples/plain-tree.json"

// Returns a tree with the plain example's figures and grades, and a strong trunk.
pub fn describe(name: Str, sides: [Branch]) -> Description {
  trunk = Branch { name: "trunk", length_m: 0.8, diameter_mm: 90.0, leaf_m2: 0.0, max_load_kg: 200 }
  Description { ..json.decode<Description>(plain), name, branches: [trunk] + sides }
}

// Sells only the fruit from 170 g.
pub fn large_fruit_only(described: Description) -> Description {
  Description { ..described, grades: described.grades[2..] }
}

pub fn scaffold(
  name: Str,
  diameter_mm: F64,
  max_load_kg: Load,
  leaf_m2: F64 = 0.0,
  clusters: Size = 0,
) -> Branch {
  Branch {
    name,
    grows_from: "trunk",
    length_m: 1.2,
    diameter_mm,
    leaf_m2,
    max_load_kg,
    clusters: threes(clusters),
  }
}

pub fn laterals(
  side: Str,
  count: Size,
  leaf_m2: F64,
  clusters: Size,
  diameter_mm: F64 = 20.0,
  max_load_kg: Load = 20,
) -> List<Branch> {
  List.filled_by(count, at => Branch {
    name: "{side} {at + 1}",
    grows_from: side,
    length_m: 0.6,
    diameter_mm,
    leaf_m2,
    max_load_kg,
    clusters: threes(clusters),
  })
}

pub fn tip(max_load_kg: Load) -> Branch {
  Branch {
    name: "tip",
    grows_from: "west",
    length_m: 0.5,
    diameter_mm: 12.0,
    leaf_m2: 0.2,
    max_load_kg,
    clusters: threes(10),
    keep: 10,
  }
}

// Fixes the west laterals at one count, and all the other laterals at another.
pub fn with_all_fixed(
  take described: Description,
  west: FixedCount,
  rest: FixedCount,
) -> Description {
  for edit own in described.branches {
    if own.keep is none and not own.clusters.is_empty() {
      own = fixed(own, if own.grows_from == "west" { west } else { rest })
    }
  }

  described
}

fn threes(count: Size) -> List<ClusterSize> { List.filled(count, ClusterSize(3)) }

// The tip's limit is a little above its load in a drawn plan that crowds its scaffold.
pub fn with_weak_tip(seed: Int) -> Description {
  var rng = random.new(seed), described = draw(edit rng)
  most = most_on(described, "west 1")
  grams = heavy_grams(described, most - rng.below(most / 2), edit rng)
  last = grams.size - 1
  described.branches[last].max_load_kg = Kilograms.units(grams[last] + rng.between(1, 20))
  described
}

// The tip needs more apples on the tree and the trunk needs fewer, and a drawn plan only just meets
// both limits.
pub fn with_weak_tip_and_trunk(seed: Int) -> Description {
  var rng = random.new(seed), described = draw(edit rng)
  grams = heavy_grams(described, most_on(described, "west 1") - rng.below(3), edit rng)
  for limb in [0, grams.size - 1] {
    described.branches[limb].max_load_kg = Kilograms.units(grams[limb] + 1)
  }

  described
}

// Draws two to four scaffolds, with up to ten laterals each. The tip is last, and no limb is weak.
fn draw(edit rng: random.Rng) -> Description {
  var sides = List<Branch>()
  (west_clusters, rest_clusters) = (rng.between(15, 40), rng.between(15, 40))
  for side in ["west", "east", "south", "north"].first_items(rng.between(2, 4)) {
    clusters = if side == "west" { west_clusters } else { rest_clusters }
    leaf_m2 = F64(clusters) * (0.008 + 0.025 * rng.float())
    sides.push(scaffold(side, F64(rng.between(12, 28)), 200))
    sides.append(laterals(side, Size(rng.between(1, 10)), leaf_m2, Size(clusters)))
  }

  sides.push(Branch { ..tip(10), grows_from: if rng.chance(0.7) { "west" } else { "west 1" } })
  var described = describe("Drawn", sides)
  described.branches[0].max_load_kg = 1_000
  described.grades = copy described.grades[rng.below(3)..]
  if rng.chance(0.3) { described.growth.size_spread = 0.1 }
  described
}

// Returns each limb's heavy load, rounded down, with a drawn count on all but the west laterals.
fn heavy_grams(described: Description, west: Int, edit rng: random.Rng) -> List<Int> {
  rest = rng.between(3, most_on(described, "east 1") / 2)
  known = Tree(with_all_fixed(described, FixedCount(west), FixedCount(rest)))
  heavy.loads(known, Crop.fullest(known)).map(load => load.units / 1_000)
}

// Tries every count on the west laterals with every count on the others, by fixing them all.
// Returns the most that any such plan is worth, or none if the tree can't bear one.
pub fn best_with_two_counts(described: Description) -> Worth? {
  var best: Worth? = none
  for west in 0..=most_on(described, "west 1") {
    for rest in 0..=most_on(described, "east 1") {
      sample = Tree(with_all_fixed(described, FixedCount(west), FixedCount(rest)))
      planned = Crop.fullest(sample)
      if limbs.can_bear(sample, planned) { best = max(best else 0, planned.worth(sample)) }
    }
  }

  best
}

fn most_on(described: Description, name: Str) -> Int {
  lateral =
    described.branches.first_where(own => own.name == name) else panic("it has that lateral")
  lateral.clusters.sum(size => min(size, described.max_per_cluster))
}
