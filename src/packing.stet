// Sorts a predicted crop into grades, and counts the trays and the money.
part proofs/bins

import ./crop { BranchCrop, Cluster, Crop, is_crop_of }
import ./grades { Dollars, Grades, Grams, Worth }
import ./tree { Tree }

pub type Trays = Decimal(2)

pub data Bin { apples: Int = 0, weight: Grams = 0, worth: Worth = 0 }

// `graded` has a bin for each grade, from the smallest up.
pub data Packout { graded: List<Bin>, undersized: Bin, whole: Bin }

pub spec fn is_packout_of(tree: Tree, picked: Crop, packout: Packout) -> Bool {
  Packout { graded, undersized, whole } = packout
  graded.size == tree.grades.ascending.size
    and (every grade, bin in graded { is_bin_of(tree.grades, picked.branches, grade, bin) })
    and is_bin_of(tree.grades, picked.branches, none, undersized)
    and whole.apples == picked.branches.sum(own => own.kept)
    and whole.weight.units == picked.branches.sum(own => crop.milligrams(own))
    and whole.worth == picked.worth
}

// Nothing is lost or counted twice.
pub spec fn adds_up(packout: Packout) -> Bool {
  Packout { graded, undersized, whole } = packout
  graded.sum(bin => bin.apples) + undersized.apples == whole.apples
    and graded.sum(bin => bin.weight.units) + undersized.weight.units == whole.weight.units
    and graded.sum(bin => bin.worth) + undersized.worth == whole.worth
}

// The bin has just the apples of that grade.
pub spec fn is_bin_of(prices: Grades, branches: [BranchCrop], grade: Size?, bin: Bin) -> Bool {
  bin.apples == binned(prices, branches, grade, :apples)
    and bin.weight.units == binned(prices, branches, grade, :milligrams)
    and bin.worth == binned(prices, branches, grade, :worth)
}

pub type Measure = apples | milligrams | worth

pub spec fn amount(prices: Grades, cluster: Cluster, measure: Measure) -> Int {
  match measure {
    :apples => cluster.kept
    :milligrams => cluster.kept * cluster.apple.units
    :worth => cluster.kept * prices.worth(cluster.apple)
  }
}

pub spec fn binned(prices: Grades, branches: [BranchCrop], grade: Size?, measure: Measure) -> Int {
  branches.sum(own => in_grade(prices, own.clusters, grade, measure))
}

pub spec fn in_grade(prices: Grades, clusters: [Cluster], grade: Size?, measure: Measure) -> Int {
  clusters.sum(cluster => {
    if prices.find(cluster.apple) == grade { amount(prices, cluster, measure) } else { 0 }
  })
}

pub fn pack(tree: Tree, picked: Crop) -> Packout {
  proved require is_crop_of(tree, picked)
  claim is_packout_of(tree, picked, result)
  claim adds_up(result) by { bins_add_up(tree, picked, result) }
  claim result.undersized.worth == 0

  // Each grade is paid by weight, at its own price.
  claim every grade, bin in result.graded {
    bin.worth == bin.weight.units * tree.grades.ascending[grade].price_per_tray.units
  }

  branches = picked.branches
  proof crop.trunk_bears_everything(tree, branches, picked.loads)
  Packout {
    graded: List.filled_by(tree.grades.ascending.size, grade => collect(tree, branches, grade)),
    undersized: collect(tree, branches, none),
    whole: Bin {
      apples: branches.sum(own => own.kept),
      weight: picked.loads[0],
      worth: picked.worth,
    },
  }
}

// Returns the apples on these branches that are in a grade, or that are undersized if it's none.
fn collect(tree: Tree, branches: [BranchCrop], grade: Size?) -> Bin {
  claim is_bin_of(tree.grades, branches, grade, result)
  claim if grade is some(at) and tree.grades.ascending.get(at) is some(paid) {
    result.worth == result.weight.units * paid.price_per_tray.units
  }

  // Undersized apples earn nothing.
  claim if grade is none { result.worth == 0 }

  var bin = Bin {}
  for at, branch in branches {
    invariant is_bin_of(tree.grades, branches[..at], grade, bin)
    invariant if grade is some(own) and tree.grades.ascending.get(own) is some(paid) {
      bin.worth == bin.weight.units * paid.price_per_tray.units
    }

    spec before = bin
    for done, cluster in branch.clusters {
      invariant bin.apples
        == before.apples + in_grade(tree.grades, branch.clusters[..done], grade, :apples)
      invariant bin.weight.units
        == before.weight.units + in_grade(tree.grades, branch.clusters[..done], grade, :milligrams)
      invariant bin.worth
        == before.worth + in_grade(tree.grades, branch.clusters[..done], grade, :worth)
      invariant if grade is some(own) and tree.grades.ascending.get(own) is some(paid) {
        bin.worth == bin.weight.units * paid.price_per_tray.units
      }

      if tree.grades.find(cluster.apple) != grade { continue }
      bin.apples += cluster.kept
      bin.weight += cluster.apple * cluster.kept
      bin.worth += cluster.kept * tree.grades.worth(cluster.apple)
    }
  }

  bin
}

// Whether `whole` is the nearest whole number to `a / b`, with a half going up.
pub spec fn is_rounded(whole: Int, a: Int, b: Int) -> Bool { -b <= 2 * (a - whole * b) < b }

// A sample tree stands for many, so part of a tray counts.
pub fn trays(tree: Tree, weight: Grams) -> Trays {
  claim if weight >= 0 {
    is_rounded(result.units, 100 * weight.units, tree.tray_kg.units * 1_000)
  }

  Trays.from_ratio(weight.units, tray_milligrams(tree), :half_up) else panic("a tray isn't empty")
}

// Rounds to the nearest cent, with a half going up.
pub fn dollars(tree: Tree, worth: Worth) -> Dollars {
  claim if worth >= 0 { is_rounded(result.units, worth, tree.tray_kg.units * 1_000) }

  tray = i128(tray_milligrams(tree))
  Dollars.units(Int((2 * worth + tray) / (2 * tray)))
}

pub fn tray_milligrams(tree: Tree) -> Int { tree.tray_kg.units * 1_000 }
