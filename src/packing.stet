// Sorts a predicted crop into grades, and counts the trays and the money.
import ./crop { BranchCrop }
import ./grades { Dollars, Grams, Worth }
import ./tree { Tree }

pub type Trays = Decimal(2)

pub data Bin { apples: Int = 0, weight: Grams = 0, worth: Worth = 0 }

// Returns the apples on these branches that are in a grade, or that are undersized if it's none.
pub fn collect(tree: Tree, branches: [BranchCrop], grade: Size?) -> Bin {
  // Undersized apples earn nothing.
  claim if grade is none { result.worth == 0 }

  var bin = Bin {}
  for branch in branches {
    for cluster in branch.clusters {
      if tree.grades.find(cluster.apple) != grade { continue }
      bin.apples += cluster.kept
      bin.weight += cluster.apple * cluster.kept
      bin.worth += cluster.kept * tree.grades.worth(cluster.apple)
    }
  }

  bin
}

// A sample tree stands for many, so part of a tray counts.
pub fn trays(tree: Tree, weight: Grams) -> Trays {
  Trays.from_ratio(weight.units, tray_milligrams(tree), :half_up) else panic("a tray isn't empty")
}

// Rounds to the nearest cent, with a half going up.
pub fn dollars(tree: Tree, worth: Worth) -> Dollars {
  tray = i128(tray_milligrams(tree))
  Dollars.units(Int((2 * worth + tray) / (2 * tray)))
}

fn tray_milligrams(tree: Tree) -> Int { tree.tray_kg.units * 1_000 }
