// Sorts a predicted crop into grades, and counts the trays and the money.
part proofs/bins

import ./crop { BranchCrop, Cluster, Crop, is_crop_of }
import ./grades { AppleWeight, Dollars, Grams, Worth }
import ./sizes { Apples }
import ./tree { Tree }

pub type Trays = Decimal(2)

pub data Bin { apples: Apples = 0, weight: Grams = 0, worth: Worth = 0 }

// `graded` has a bin for each grade, from the smallest up.
pub data Packout { graded: List<Bin>, undersized: Bin, whole: Bin }

pub spec fn is_packout_of(tree: Tree, picked: Crop, packout: Packout) -> Bool {
  Packout { graded, undersized, whole } = packout
  graded.size == tree.grades.ascending.size
    and (every grade, bin in graded { is_bin_of(tree, picked.branches, grade, bin) })
    and is_bin_of(tree, picked.branches, none, undersized)
    and is_whole_of(tree, picked, whole)
}

pub spec fn is_whole_of(tree: Tree, picked: Crop, whole: Bin) -> Bool {
  whole.apples.units == 1_000_000 * picked.branches.sum(own => own.kept)
    and whole.weight.units == picked.branches.sum(own => crop.milligrams(own))
    and whole.worth == crop.worth_of(tree, picked)
}

// Nothing is lost or counted twice.
pub spec fn adds_up(packout: Packout) -> Bool {
  Packout { graded, undersized, whole } = packout
  graded.sum(bin => bin.apples.units) + undersized.apples.units == whole.apples.units
    and graded.sum(bin => bin.weight.units) + undersized.weight.units == whole.weight.units
    and graded.sum(bin => bin.worth) + undersized.worth == whole.worth
}

// No amount is negative, and only a spread of sizes puts part of an apple in a bin.
pub spec fn is_real(tree: Tree, bin: Bin) -> Bool {
  bin.apples >= 0
    and bin.weight >= 0
    and (tree.growth.size_spread > 0 or bin.apples.units % 1_000_000 == 0)
}

// The bin has just that grade's share of each apple.
pub spec fn is_bin_of(tree: Tree, branches: [BranchCrop], grade: Size?, bin: Bin) -> Bool {
  bin.apples.units == binned(tree, branches, grade, :millionths)
    and bin.weight.units == binned(tree, branches, grade, :milligrams)
    and bin.worth == binned(tree, branches, grade, :worth)
}

pub type Measure = millionths | milligrams | worth

pub spec fn binned(tree: Tree, branches: [BranchCrop], grade: Size?, measure: Measure) -> Int {
  branches.sum(own => in_grade(tree, own.clusters, grade, measure))
}

pub spec fn in_grade(tree: Tree, clusters: [Cluster], grade: Size?, measure: Measure) -> Int {
  clusters.sum(cluster => amount(tree, cluster, grade, measure))
}

pub spec fn amount(tree: Tree, cluster: Cluster, grade: Size?, measure: Measure) -> Int {
  cluster.kept * amount_each(tree, cluster.apple, grade, measure)
}

pub spec fn amount_each(tree: Tree, apple: AppleWeight, grade: Size?, measure: Measure) -> Int {
  share = tree.grades.share(grade, apple, tree.growth.size_spread)
  match measure {
    :millionths => share.apples.units
    :milligrams => share.weight.units
    :worth => grades.earned(tree.grades, grade, share.weight.units)
  }
}

pub fn pack(tree: Tree, picked: Crop) -> Packout {
  proved require is_crop_of(tree, picked)
  claim is_packout_of(tree, picked, result)
  claim adds_up(result) by { bins_add_up(tree, picked, result) }
  claim result.undersized.worth == 0
  claim is_real(tree, result.undersized) and every bin in result.graded { is_real(tree, bin) }

  // Each grade is paid by weight, at its own price.
  claim every grade, bin in result.graded {
    bin.worth == bin.weight.units * tree.grades.ascending[grade].price_per_tray.units
  }

  branches = picked.branches
  proof crop.trunk_bears_everything(tree, branches, picked.loads)
  Packout {
    graded: List.filled_by(tree.grades.ascending.size, grade => collect(tree, branches, grade)),
    undersized: collect(tree, branches, none),
    whole: Bin {
      apples: Apples(branches.sum(own => own.kept)),
      weight: picked.loads[0],
      worth: picked.worth(tree),
    },
  }
}

// Returns a grade's share of the apples on these branches, or the undersized share if it's none.
fn collect(tree: Tree, branches: [BranchCrop], grade: Size?) -> Bin {
  claim is_bin_of(tree, branches, grade, result) and is_real(tree, result)
  claim result.worth == grades.earned(tree.grades, grade, result.weight.units)

  // The undersized share earns nothing.
  claim if grade is none { result.worth == 0 }

  price = if grade is some(at) { tree.grades.ascending[at].price_per_tray.units } else { 0 }
  var bin = Bin {}
  for at, branch in branches {
    invariant is_bin_of(tree, branches[..at], grade, bin) and is_real(tree, bin)
    invariant bin.worth == bin.weight.units * price

    spec before = bin
    for done, cluster in branch.clusters {
      invariant bin.apples.units
        == before.apples.units + in_grade(tree, branch.clusters[..done], grade, :millionths)
      invariant bin.weight.units
        == before.weight.units + in_grade(tree, branch.clusters[..done], grade, :milligrams)
      invariant bin.worth == before.worth + in_grade(tree, branch.clusters[..done], grade, :worth)
      invariant bin.worth == bin.weight.units * price and is_real(tree, bin)

      share = tree.grades.share(grade, cluster.apple, tree.growth.size_spread)
      bin.apples += share.apples * cluster.kept
      bin.weight += share.weight * cluster.kept
      bin.worth += i128(share.weight.units) * price * cluster.kept
    }
  }

  bin
}

// Whether `whole` is the nearest whole number to `a / b`, with a half going up.
pub spec fn is_rounded(whole: Int, a: Int, b: Int) -> Bool { -b <= 2 * (a - whole * b) < b }

// A sample tree stands for many, so part of a tray counts.
pub fn trays(tree: Tree, weight: Grams) -> Trays {
  claim if weight >= 0 {
    is_rounded(result.units, 100 * weight.units, tree.tray_kg.units * 1_000)
  }

  Trays.from_ratio(weight.units, tray_milligrams(tree), :half_up) else panic("a tray isn't empty")
}

// Rounds to the nearest cent, with a half going up.
pub fn dollars(tree: Tree, worth: Worth) -> Dollars {
  claim if worth >= 0 { is_rounded(result.units, worth, tree.tray_kg.units * 1_000) }

  tray = i128(tray_milligrams(tree))
  Dollars.units(Int((2 * worth + tray) / (2 * tray)))
}

pub fn tray_milligrams(tree: Tree) -> Int { tree.tray_kg.units * 1_000 }
