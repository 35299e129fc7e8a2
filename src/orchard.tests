// Small trees for the other tests.
import random
import ./crop { Crop }
import ./grades { Dollars, Grade, Grams }
import ./sizes { SizeSpread }
import ./tree { Branch, ClusterSize, Description, FixedCount, Growth, Kilograms, Load, Tree }

pub fn branch(
  name: Str,
  grows_from: Str?,
  leaf_m2: F64,
  clusters: [ClusterSize],
  max_load_kg: Load = 1_000,
) -> Branch {
  Branch { name, grows_from, length_m: 1.0, diameter_mm: 20.0, leaf_m2, max_load_kg, clusters }
}

pub fn fixed(free: Branch, keep: FixedCount) -> Branch { Branch { ..free, keep } }

pub fn describe(branches: [Branch]) -> Description {
  Description {
    name: "Test",
    max_per_cluster: 2,
    growth: Growth {
      days_to_harvest: 100,
      fruitlet_grams: 10,
      full_size_grams: 260,
      leaf_sugar_grams_per_m2_day: 6.0,
    },
    grades: [
      Grade { name: "small", from_grams: 120, price_per_tray: 18 },
      Grade { name: "medium", from_grams: 155, price_per_tray: 27 },
      Grade { name: "large", from_grams: 190, price_per_tray: 36 },
    ],
    branches,
  }
}

pub fn with_spread(described: Description, size_spread: SizeSpread) -> Description {
  Description { ..described, growth: Growth { ..described.growth, size_spread } }
}

type Apples = Int where 1 <= it <= 5

pub data DrawnBranch {
  parent: u8,
  leaves: u8,
  thickness: u8,
  strength: u8?,
  clusters: [Apples?; 3],
}

// The trunk is apart from the others so that there's always one.
pub data DrawnTree { trunk: DrawnBranch, others: [DrawnBranch?; 5], limit: u8 }

pub fn DrawnTree.tree(self) -> Tree {
  var branches = List<Branch>()
  for at, drawn in [@trunk] + @others.filter_map(other => other) {
    branches.push(Branch {
      name: "b{at}",
      grows_from: if at == 0 { none } else { "b{Int(drawn.parent) % at}" },
      length_m: 1.0,
      diameter_mm: F64(4 + drawn.thickness % 20),
      leaf_m2: F64(drawn.leaves % 16) / 50.0,
      max_load_kg: if drawn.strength is some(n) { tree.Kilograms.units(n % 20 * 100) } else { 100 },
      clusters: drawn.clusters.filter_map(size => size.map(n => ClusterSize(n))),
    })
  }

  Tree(Description { ..describe(branches), max_per_cluster: (@limit + 2) % 4 })
}

// Returns a believable tree in which every figure varies. Generated figures would mostly be at the
// ends of their ranges, where the fruit either starves or reaches full size.
pub fn varied(seed: u32) -> Description {
  var rng = random.new(seed), branches = List<Branch>(), listed = List<Grade>()
  for at in 0..rng.between(1, 6) {
    clusters = List.filled_by(rng.below(6), _ => ClusterSize(rng.between(1, 6)))
    branches.push(Branch {
      name: "b{at}",
      grows_from: if at == 0 { none } else { "b{rng.below(at)}" },
      length_m: 0.3 + 1.5 * rng.float(),
      diameter_mm: 2.0 + 14.0 * rng.float(),
      leaf_m2: F64(rng.below(12)) * 0.05,
      sunlight: 0.2 + 0.8 * rng.float(),
      max_load_kg: Kilograms.units(rng.below(if rng.chance(0.5) { 1_500 } else { 9_000 })),
      clusters,
    })
  }

  for at in 0..rng.between(1, 5) {
    listed.push(Grade {
      name: "g{at}",
      from_grams: Grams.units(70_000 + 30_000 * at + rng.below(30_000)),
      price_per_tray: Dollars.units(1_000 * at + rng.below(3_000)),
    })
  }

  rng.shuffle(edit listed)
  Description {
    name: "Varied",
    max_per_cluster: rng.between(1, 4),
    tray_kg: Kilograms.units(rng.between(1_000, 20_000)),
    growth: Growth {
      days_to_harvest: rng.between(60, 160),
      fruitlet_grams: Grams.units(rng.between(1_000, 40_000)),
      full_size_grams: Grams.units(rng.between(150_000, 350_000)),
      leaf_sugar_grams_per_m2_day: 3.0 + 7.0 * rng.float(),
      sugar_fraction: 0.08 + 0.2 * rng.float(),
      half_saturation: 0.02 + 0.6 * rng.float(),
      cluster_crowding: 0.4 * rng.float(),
      wood_conductance: 1.0 + 14.0 * rng.float(),
    },
    grades: listed,
    branches,
  }
}

// Gives about a third of the branches any count that their clusters can hold.
pub fn with_any_keeps(take described: Description, seed: u32) -> Description {
  var rng = random.new(seed)
  limit = described.max_per_cluster
  for edit own in described.branches {
    most = own.clusters.sum(size => min(size, limit))
    if rng.below(3) == 0 { own.keep = FixedCount(rng.between(0, most)) }
  }

  described
}

// Returns the crop with a random count on about half of the branches.
pub fn any_thinning(tree: Tree, seed: u32) -> Crop {
  var rng = random.new(seed), thinned = Crop.fullest(tree)
  for at in 0..tree.branches.size {
    if rng.chance(0.5) and not tree.is_fixed(at) {
      thinned = thinned.keeping(tree, at, rng.between(0, crop.capacity(tree, at)))
    }
  }

  thinned
}
