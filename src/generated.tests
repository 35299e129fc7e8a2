// Draws trees for the other tests. README.md quotes results on the seeded ones, so a change here
// shouldn't alter which numbers are drawn, or their order.
import random
import ./crop { Crop }
import ./examples { like_plain }
import ./grades { Dollars, Grade, Grams }
import ./heavy
import ./orchard { branch, describe, limit_above, with_spread }
import ./scaffolds { laterals, most_on, scaffold, strong_trunk, tip, with_all_fixed }
import ./tree { Branch, ClusterSize, Description, FixedCount, Growth, Kilograms, Tree }

type Apples = Int where 1 <= it <= 5

pub data DrawnBranch {
  parent: u8,
  leaves: u8,
  thickness: u8,
  strength: u8?,
  clusters: [Apples?; 3],
}

// The trunk is apart from the others so that there's always one.
pub data DrawnTree { trunk: DrawnBranch, others: [DrawnBranch?; 5], limit: u8 }

pub fn DrawnTree.tree(self) -> Tree {
  var branches = List<Branch>()
  for at, drawn in [@trunk] + @others.filter_map(other => other) {
    branches.push(Branch {
      name: "b{at}",
      grows_from: if at == 0 { none } else { "b{Int(drawn.parent) % at}" },
      length_m: 1.0,
      diameter_mm: F64(4 + drawn.thickness % 20),
      leaf_m2: F64(drawn.leaves % 16) / 50.0,
      max_load_kg: if drawn.strength is some(n) { tree.Kilograms.units(n % 20 * 100) } else { 100 },
      clusters: drawn.clusters.filter_map(size => size.map(n => ClusterSize(n))),
    })
  }

  Tree(Description { ..describe(branches), max_per_cluster: (@limit + 2) % 4 })
}

// Returns a believable tree in which every figure varies. Generated figures would mostly be at the
// ends of their ranges, where the fruit either starves or reaches full size.
pub fn varied(seed: u32) -> Description {
  var rng = random.new(seed), branches = List<Branch>(), listed = List<Grade>()
  for at in 0..rng.between(1, 6) {
    clusters = List.filled_by(rng.below(6), _ => ClusterSize(rng.between(1, 6)))
    branches.push(Branch {
      name: "b{at}",
      grows_from: if at == 0 { none } else { "b{rng.below(at)}" },
      length_m: 0.3 + 1.5 * rng.float(),
      diameter_mm: 2.0 + 14.0 * rng.float(),
      leaf_m2: F64(rng.below(12)) * 0.05,
      sunlight: 0.2 + 0.8 * rng.float(),
      max_load_kg: Kilograms.units(rng.below(if rng.chance(0.5) { 1_500 } else { 9_000 })),
      clusters,
    })
  }

  for at in 0..rng.between(1, 5) {
    listed.push(Grade {
      name: "g{at}",
      from_grams: Grams.units(70_000 + 30_000 * at + rng.below(30_000)),
      price_per_tray: Dollars.units(1_000 * at + rng.below(3_000)),
    })
  }

  rng.shuffle(edit listed)
  Description {
    name: "Varied",
    max_per_cluster: rng.between(1, 4),
    tray_kg: Kilograms.units(rng.between(1_000, 20_000)),
    growth: Growth {
      days_to_harvest: rng.between(60, 160),
      fruitlet_grams: Grams.units(rng.between(1_000, 40_000)),
      full_size_grams: Grams.units(rng.between(150_000, 350_000)),
      leaf_sugar_grams_per_m2_day: 3.0 + 7.0 * rng.float(),
      sugar_fraction: 0.08 + 0.2 * rng.float(),
      half_saturation: 0.02 + 0.6 * rng.float(),
      cluster_crowding: 0.4 * rng.float(),
      wood_conductance: 1.0 + 14.0 * rng.float(),
    },
    grades: listed,
    branches,
  }
}

// Gives about a third of the branches any count that their clusters can hold.
pub fn with_any_keeps(take described: Description, seed: u32) -> Description {
  var rng = random.new(seed)
  limit = described.max_per_cluster
  for edit own in described.branches {
    most = own.clusters.sum(size => min(size, limit))
    if rng.below(3) == 0 { own.keep = FixedCount(rng.between(0, most)) }
  }

  described
}

// Returns the crop with a random count on about half of the branches.
pub fn any_thinning(tree: Tree, seed: u32) -> Crop {
  var rng = random.new(seed), thinned = Crop.fullest(tree)
  for at in 0..tree.branches.size {
    if rng.chance(0.5) and not tree.is_fixed(at) {
      thinned = thinned.keeping(tree, at, rng.between(0, crop.capacity(tree, at)))
    }
  }

  thinned
}

// Returns trees of five branches, which are small enough to try every count on.
pub fn small_trees(count: Size) -> List<Description> {
  var rng = random.new(1), trees = List<Description>()
  for _ in 0..count {
    var branches: List<Branch> = [branch("0", none, 0.0, [])]
    for at in 1..=4 {
      clusters = List.filled_by(rng.between(2, 5), _ => ClusterSize(rng.between(1, 5)))
      leaf_m2 = F64(clusters.size) * (0.02 + 0.06 * rng.float())
      limit = Kilograms.units(rng.between(300, 3_000))
      made = branch("{at}", "{rng.below(at)}", leaf_m2, clusters, limit)
      branches.push(Branch { ..made, diameter_mm: F64(rng.between(6, 20)) })
    }

    trees.push(describe(branches))
  }

  trees
}

// Draws a thinning, fixes some of its counts, and gives most limbs a limit that it only just meets.
pub fn barely_borne(seed: u32) -> Tree {
  var described = with_spread(varied(seed), if seed % 2 == 0 { 0 } else { 0.2 })
  var rng = random.new(Int(seed) + 1)
  unfixed = Tree(described)
  known = any_thinning(unfixed, u32(rng.below(1_000_000)))
  for at, load in heavy.loads(unfixed, known) {
    edit own = described.branches[at]
    if rng.chance(0.4) { own.keep = FixedCount(known.branches[at].kept) }
    spare_grams = if rng.chance(0.7) { rng.between(1, 10) } else { 9_000 }
    own.max_load_kg = limit_above(load, spare_grams)
  }

  Tree(described)
}

// Draws a thinning, and then limits that it meets and a markdown that it just escapes.
pub fn with_known_plan(seed: Int) -> (Tree, Crop) {
  var rng = random.new(seed), branches: List<Branch> = [branch("0", none, 0.0, [])]
  for at in 1..=rng.between(4, 8) {
    clusters = List.filled_by(rng.between(6, 18), _ => ClusterSize(rng.between(1, 5)))
    leaf_m2 = F64(clusters.size) * (0.02 + 0.08 * rng.float())
    made = branch("{at}", "{rng.below(at)}", leaf_m2, clusters)
    branches.push(Branch { ..made, diameter_mm: F64(rng.between(8, 25)) })
  }

  unlimited = Tree(describe(branches))
  counts = List.filled_by(branches.size, at => {
    if rng.chance(0.5) { 0 } else { max(crop.capacity(unlimited, at) - rng.below(10), 0) }
  })

  known = Crop.up_to(unlimited, counts)
  for at, load in known.loads {
    spare_grams = rng.between(1, if at == 0 { 200 } else { 3_000 })
    branches[at].max_load_kg = limit_above(load, spare_grams)
  }

  var described = describe(branches)
  for edit grade in described.grades {
    grade.price_per_tray = Dollars.units(rng.between(1_500, 4_000))
  }

  fruiting = known.branches.flat_map(own => own.clusters).filter(cluster => cluster.kept > 0)
  if fruiting.map(cluster => cluster.apple).max() is some(largest) {
    described.grades.push(Grade {
      name: "oversized",
      from_grams: largest + Grams.units(rng.between(1, 10_000)),
      price_per_tray: Dollars.units(rng.below(2_500)),
    })
  }

  sample = Tree(described)
  (sample, Crop.up_to(sample, counts))
}

// The tip's limit is a little above its load in a drawn plan that crowds its scaffold.
pub fn with_weak_tip(seed: Int) -> Description {
  var rng = random.new(seed), described = draw_scaffolds(edit rng)
  most = most_on(described, "west 1")
  loads = draw_heavy_loads(described, most - rng.below(most / 2), edit rng)
  last = loads.size - 1
  described.branches[last].max_load_kg = limit_above(loads[last], rng.between(1, 20))
  described
}

// The tip needs more apples on the tree and the trunk needs fewer, and a drawn plan only just meets
// both limits.
pub fn with_weak_tip_and_trunk(seed: Int) -> Description {
  var rng = random.new(seed), described = draw_scaffolds(edit rng)
  loads = draw_heavy_loads(described, most_on(described, "west 1") - rng.below(3), edit rng)
  for limb in [0, loads.size - 1] {
    described.branches[limb].max_load_kg = limit_above(loads[limb], 1)
  }

  described
}

// Draws two to four scaffolds, with up to ten laterals each. The tip is last, and no limb is weak.
fn draw_scaffolds(edit rng: random.Rng) -> Description {
  var sides = List<Branch>()
  (west_clusters, rest_clusters) = (rng.between(15, 40), rng.between(15, 40))
  for side in ["west", "east", "south", "north"].first_items(rng.between(2, 4)) {
    clusters = if side == "west" { west_clusters } else { rest_clusters }
    leaf_m2 = F64(clusters) * (0.008 + 0.025 * rng.float())
    sides.push(scaffold(side, F64(rng.between(12, 28)), 200))
    sides.append(laterals(side, Size(rng.between(1, 10)), leaf_m2, Size(clusters)))
  }

  sides.push(Branch { ..tip(10), grows_from: if rng.chance(0.7) { "west" } else { "west 1" } })
  var described = like_plain("Drawn", [strong_trunk()] + sides)
  described.branches[0].max_load_kg = 1_000
  described.grades = copy described.grades[rng.below(3)..]
  if rng.chance(0.3) { described.growth.size_spread = 0.1 }
  described
}

// Returns each limb's heavy load, with a drawn count on all but the west laterals.
fn draw_heavy_loads(described: Description, west: Int, edit rng: random.Rng) -> List<Grams> {
  rest = rng.between(3, most_on(described, "east 1") / 2)
  known = Tree(with_all_fixed(described, FixedCount(west), FixedCount(rest)))
  heavy.loads(known, Crop.fullest(known))
}
