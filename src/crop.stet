// Predicts the harvest, given how many apples each branch keeps.
part proofs/loads, proofs/weights

import math { pi }
import ./grades { AppleWeight, Grams, Worth }
import ./sugar
import ./thinning { Kept }
import ./tree { ClusterSize, Growth, Tree }

// The apples on one cluster all have the same predicted weight, which is an average.
pub data Cluster { kept: Kept, apple: AppleWeight }

pub data BranchCrop { kept: Int, pulled: Int, clusters: List<Cluster> }

pub type Crop {
  pub readonly branches: List<BranchCrop>,
  pub readonly loads: List<Grams>,  // the fruit on each branch and on all that grows from it
}

// Everything that's proved of a predicted crop.
pub spec fn is_crop_of(tree: Tree, crop: Crop) -> Bool {
  crop.branches.size == tree.branches.size
    and (every at, branch in crop.branches {
      is_thinning_of(tree.branches[at].clusters, tree.max_per_cluster, branch)
    })
    and has_fixed_counts(tree, crop.branches)
    and are_weights_of(tree, crop.branches)
    and are_loads_of(tree, crop.branches, crop.loads)
}

// Each branch with a `keep` keeps exactly that many apples.
pub spec fn has_fixed_counts(tree: Tree, branches: [BranchCrop]) -> Bool {
  branches.size == tree.branches.size and every at, branch in branches {
    if tree.branches[at].keep is some(keep) { branch.kept == keep }
  }
}

pub spec fn is_thinning_of(start: [ClusterSize], limit: Int, branch: BranchCrop) -> Bool {
  is_spread_over(start, branch) and every cluster in branch.clusters { cluster.kept <= limit }
}

pub spec fn is_spread_over(start: [ClusterSize], branch: BranchCrop) -> Bool {
  branch.kept + branch.pulled == start.sum()
    and branch.pulled >= 0
    and branch.kept == branch.clusters.sum(cluster => cluster.kept)
    and branch.clusters.size == start.size
    and thinning.is_even(start, branch.clusters.map(cluster => cluster.kept))
    and every at, cluster in branch.clusters { cluster.kept <= start[at] }
}

// Each weight is the model's, for the apples that the whole tree keeps now. So none is left over
// from another thinning. Only tests say that the model's arithmetic is right.
pub spec fn are_weights_of(tree: Tree, branches: [BranchCrop]) -> Bool {
  pools = pools_of(tree, branches)
  half = tree.growth.half_saturation
  branches.size == tree.branches.size
    and sugar.steady_levels(pools, half) returns _
    and every at, branch in branches {
      has_grown(tree.growth, sugar.steady_levels(pools, half)[at], branch)
    }
}

spec fn pools_of(tree: Tree, branches: [BranchCrop]) -> [sugar.Pool] {
  range_list(0, min(branches.size, tree.branches.size))
    .map(at => pool(tree, at, branches[at].clusters))
}

spec fn has_grown(growth: Growth, level: F64, branch: BranchCrop) -> Bool {
  every cluster in branch.clusters {
    growth.fruitlet_grams <= cluster.apple <= growth.full_size_grams
      and apple_weight(growth, sugar.growth_rate(level, growth.half_saturation), cluster.kept)
        == cluster.apple
  }
}

// A limb's load is its own fruit, plus the loads of the branches that grow from it.
pub spec fn are_loads_of(tree: Tree, branches: [BranchCrop], loads: [Grams]) -> Bool {
  loads.size == branches.size == tree.parents.size and every limb in 0..loads.size {
    loads[limb].units == milligrams(branches[limb]) + carried(tree.parents, loads, limb, 1)
  }
}

// The loads of the branches that grow from a limb, leaving out those before position `first`.
pub spec fn carried(parents: [Size], loads: [Grams], limb: Int, first: Int) -> Int {
  range_list(first, loads.size).sum(at => {
    if parents.get(at) == limb and loads.get(at) is some(load) { load.units } else { 0 }
  })
}

// The weight of every apple on a limb or beyond it. This doesn't look at the loads.
pub spec fn fruit_on(parents: [Size], branches: [BranchCrop], limb: Int) -> Int {
  range_list(0, branches.size).sum(at => {
    if is_on(parents, at, limb) and branches.get(at) is some(own) { milligrams(own) } else { 0 }
  })
}

// Whether the way from a branch down to the trunk takes in `limb`.
pub spec fn is_on(parents: [Size], at: Int, limb: Int) -> Bool {
  claim if result { limb <= at }
  decreases max(at, 0)

  at == limb or (parents.get(at) is some(parent) and parent < at and is_on(parents, parent, limb))
}

pub spec fn apple_count(crop: Crop) -> Int { crop.branches.sum(branch => branch.kept) }

pub spec fn is_bare(branch: BranchCrop) -> Bool {
  every cluster in branch.clusters { cluster.kept == 0 }
}

pub spec fn milligrams(branch: BranchCrop) -> Int {
  branch.clusters.sum(cluster => cluster.kept * cluster.apple.units)
}

pub spec fn worth_of(tree: Tree, crop: Crop) -> Int {
  crop.branches.sum(branch => exact_worth(tree, branch.clusters))
}

pub spec fn exact_worth(tree: Tree, clusters: [Cluster]) -> Int {
  clusters.sum(cluster => {
    cluster.kept * grades.earned_by_shares(tree.grades, cluster.apple, tree.growth.size_spread)
  })
}

// Returns the most apples that the grower's maximum lets a branch keep.
pub fn capacity(tree: Tree, at: Size) -> Int {
  claim result == thinning.kept_at_level(tree.branches[at].clusters, tree.max_per_cluster)

  thinning.capacity(tree.branches[at].clusters, tree.max_per_cluster)
}

// Whether a search may change a branch's count: it isn't fixed, and can keep some apples.
pub fn is_open(tree: Tree, at: Size) -> Bool { not tree.is_fixed(at) and capacity(tree, at) > 0 }

// Returns the crop if the only thinning is to the fixed counts and the grower's maximum.
pub fn Crop.fullest(tree: Tree) -> Crop {
  claim is_crop_of(tree, result)
  claim every at, branch in result.branches {
    tree.is_fixed(at)
      or branch.kept == thinning.kept_at_level(tree.branches[at].clusters, tree.max_per_cluster)
  }

  Crop.up_to(tree, List.filled(tree.branches.size, Int.max_value()))
}

// Returns the crop if each branch that isn't fixed keeps its count, or as many as it can.
pub fn Crop.up_to(tree: Tree, counts: [Int]) -> Crop {
  claim is_crop_of(tree, result)
  claim every at, branch in result.branches {
    tree.is_fixed(at) or branch.kept == min(counts[at], capacity(tree, at))
  }

  branches = List.filled_by(tree.branches.size, at => {
    thin(tree, at, tree.branches[at].keep else min(counts[at], capacity(tree, at)))
  })

  ripen(tree, branches)
}

// Returns the crop if the branch at `at` keeps `keep` apples, and the others keep what they do now.
pub fn Crop.keeping(self, tree: Tree, at: Size, keep: Int) -> Crop {
  proved require is_crop_of(tree, self) and at < tree.branches.size and not tree.is_fixed(at)
  claim is_crop_of(tree, result)
  claim every other, branch in result.branches {
    branch.kept == if other == at { keep } else { @branches[other].kept }
  }

  var branches = copy @branches
  branches[at] = thin(tree, at, keep)
  ripen(tree, branches)
}

// Returns a branch as it is on the day that it's thinned.
fn thin(tree: Tree, at: Size, keep: Int) -> BranchCrop {
  claim is_thinning_of(tree.branches[at].clusters, tree.max_per_cluster, result)
  claim result.kept == keep

  start = tree.branches[at].clusters
  spread = thinning.spread(start, tree.max_per_cluster, keep)
  BranchCrop {
    kept: keep,
    pulled: start.sum() - keep,
    clusters: spread.map(kept => Cluster { kept, apple: tree.growth.fruitlet_grams }),
  }
}

// Grows the apples to their weights at harvest.
fn ripen(tree: Tree, take branches: List<BranchCrop>) -> Crop {
  proved require has_fixed_counts(tree, branches) and every at, branch in branches {
    is_thinning_of(tree.branches[at].clusters, tree.max_per_cluster, branch)
  }

  claim is_crop_of(tree, result)
  claim every at, branch in result.branches { branch.kept == (old branches)[at].kept }

  growth = tree.growth
  pools = List.filled_by(branches.size, at => pool(tree, at, branches[at].clusters))
  levels = sugar.steady_levels(pools, growth.half_saturation)
  for at, level in levels {
    invariant every done in 0..at { has_grown(growth, levels[done], branches[done]) }

    branches[at].grow(growth, level)
  }

  prove every at, branch in branches { identical(pool(tree, at, branch.clusters), pools[at]) } by {
    same_pool(tree, at, branch.clusters, (old branches)[at].clusters)
  }

  prove identical(pools_of(tree, branches), pools)

  loads = limb_loads(tree, branches)
  Crop { branches, loads }
}

fn pool(tree: Tree, at: Size, clusters: [Cluster]) -> sugar.Pool {
  growth = tree.growth
  branch = tree.branches[at]
  radius_cm = branch.diameter_mm / 20.0
  full_gain_grams = F64(growth.full_size_grams - growth.fruitlet_grams)
  sugar_per_single = full_gain_grams * growth.sugar_fraction / F64(growth.days_to_harvest)
  sugar.Pool {
    parent: tree.parents[at],
    resistance: branch.length_m / (growth.wood_conductance * pi * radius_cm * radius_cm),
    supply: branch.leaf_m2 * branch.sunlight * growth.leaf_sugar_grams_per_m2_day,
    demand: sugar_per_single
      * clusters.sum(cluster => F64(cluster.kept) * vigor(growth, cluster.kept)),
  }
}

// Returns how much each apple of a cluster grows, compared with one that's alone on its spur.
fn vigor(growth: Growth, kept: Kept) -> F64 {
  if kept == 0 { return 0.0 }
  1.0 / (1.0 + growth.cluster_crowding * F64(kept - 1))
}

// Sets each apple's weight at harvest, from the sugar level in the branch.
fn BranchCrop.grow(edit self, growth: Growth, level: F64) {
  claim @kept == old @kept and @pulled == old @pulled
  claim @clusters.map(cluster => cluster.kept) == (old @clusters).map(cluster => cluster.kept)
  claim has_grown(growth, level, self)

  rate = sugar.growth_rate(level, growth.half_saturation)
  for edit cluster in @clusters {
    cluster.apple =
      apple_weight(growth, rate, cluster.kept) else panic("a growth rate is from 0 to 1")
  }
}

// Returns the weight at harvest of each apple in a cluster of `kept`, to the nearest milligram, or
// none if it would shrink or pass full size.
fn apple_weight(growth: Growth, rate: F64, kept: Kept) -> AppleWeight? {
  fruitlet = growth.fruitlet_grams.units
  full_gain = growth.full_size_grams.units - fruitlet
  gain = try (F64(full_gain) * rate * vigor(growth, kept)).round().to_int(0, full_gain)
  AppleWeight(Grams.units(fruitlet + gain))
}

// Returns the weight of the branch's own fruit.
pub fn BranchCrop.weight(self) -> Grams {
  claim result.units == milligrams(self)

  Grams.units(@clusters.sum(cluster => cluster.kept * cluster.apple.units))
}

pub fn BranchCrop.smallest_apple(self) -> Grams? {
  claim if result is none { is_bare(self) }

  fullest = try @clusters.max_by(cluster => cluster.kept)
  if fullest.kept == 0 { none } else { fullest.apple }
}

// This isn't kept with the crop, since the search makes many crops that it never has to value.
pub fn Crop.worth(self, tree: Tree) -> Worth {
  claim result == worth_of(tree, self)

  @branches.sum(branch => branch.worth(tree))
}

const remembered_counts = 8

data Valued { apple: AppleWeight = 0, worth: Worth = 0 }

fn BranchCrop.worth(self, tree: Tree) -> Worth {
  claim result == exact_worth(tree, @clusters)

  spread = tree.growth.size_spread
  if spread == 0 {
    return @clusters.sum(cluster => cluster.kept * tree.grades.average_worth(cluster.apple, 0))
  }

  // Sharing an apple among the grades is slow, and clusters that keep as many weigh the same. So
  // this remembers the last apple that it valued for each count.
  var valued = [Valued {}; remembered_counts], worth = i128(0)
  for done, cluster in @clusters {
    invariant worth == exact_worth(tree, @clusters[..done])
    invariant every known in valued {
      known.worth == grades.earned_by_shares(tree.grades, known.apple, spread)
    }

    if cluster.kept == 0 { continue }
    edit last = valued[cluster.kept % remembered_counts]
    if last.apple != cluster.apple {
      last = Valued {
        apple: cluster.apple,
        worth: tree.grades.average_worth(cluster.apple, spread),
      }
    }

    worth += cluster.kept * last.worth
  }

  worth
}

fn limb_loads(tree: Tree, branches: [BranchCrop]) -> List<Grams> {
  require branches.size == tree.branches.size
  claim are_loads_of(tree, branches, result)

  var loads = branches.map(branch => branch.weight())
  for at in reverse 1..loads.size {
    invariant every limb in 0..loads.size {
      loads[limb].units == milligrams(branches[limb]) + carried(tree.parents, loads, limb, at)
    }

    spec before = loads
    loads[tree.parents[at]] += loads[at]
    prove every limb in 0..loads.size {
      carried(tree.parents, loads, limb, at)
        == carried(tree.parents, before, limb, at + 1)
          + if tree.parents[at] == limb { before[at].units } else { 0 }
    } by {
      carry_one_more(tree.parents, before, loads, limb, at)
    }
  }

  loads
}
