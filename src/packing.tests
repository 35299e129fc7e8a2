import ./crop { Cluster, Crop }
import ./generated { DrawnTree, any_thinning, varied }
import ./orchard { branch, cut_off, describe, with_spread }
import ./sizes { SizeSpread }
import ./tree { Branch }

fn any_tree() -> Tree { Tree(describe([branch("trunk", none, 0.0, [])])) }

test "apples go into the bin of their grade" {
  clusters = [
    Cluster { kept: 2, apple: 119.999 },
    Cluster { kept: 1, apple: 120 },
    Cluster { kept: 2, apple: 150 },
    Cluster { kept: 0, apple: 200 },
  ]
  branches = [BranchCrop { kept: 5, pulled: 0, clusters }]
  expect collect(any_tree(), branches, none) == Bin { apples: 2, weight: 239.998, worth: 0 }
  expect collect(any_tree(), branches, 0) == Bin { apples: 3, weight: 420, worth: 420_000 * 1_800 }
  expect collect(any_tree(), branches, 2) == Bin {}
}

test "a hundred apples of 180 g fill an 18 kg tray, and earn its price" {
  tree = any_tree()
  expect trays(tree, 18_000) == 1 and dollars(tree, 100 * tree.grades.worth(180)) == 27
}

test "trays and dollars round to the nearest hundredth" {
  tree = any_tree()
  expect trays(tree, 89.999) == 0 and trays(tree, 90) == 0.01
  expect dollars(tree, 8_999_999) == 0 and dollars(tree, 9_000_000) == 0.01
}

test "the bins add up to the whole crop" (drawn: DrawnTree) {
  tree = drawn.tree()
  full = Crop.fullest(tree)
  choices: List<Size?> = [none, 0, 1, 2]
  bins = choices.map(grade => collect(tree, full.branches, grade))
  expect bins.sum(bin => bin.apples) == Apples(full.branches.sum(own => own.kept))
  expect bins.sum(bin => bin.weight) == full.loads[0]
  expect bins.sum(bin => bin.worth) == full.worth(tree)
}

test "with a spread the bins add up exactly too, and none is negative" (
  seed: u32,
  spread: SizeSpread,
) {
  tree = Tree(with_spread(varied(seed), spread))
  picked = any_thinning(tree, seed)
  packout = pack(tree, picked)
  bins = packout.graded + [packout.undersized]
  expect bins.sum(bin => bin.apples) == Apples(picked.branches.sum(own => own.kept))
  expect bins.sum(bin => bin.weight) == picked.loads[0]
  expect bins.sum(bin => bin.worth) == picked.worth(tree)
  expect bins.all(bin => bin.apples >= 0 and bin.weight >= 0) and packout.undersized.worth == 0
}

test "a crop is packed into a bin for each grade, and one for the whole tree" {
  // With sugar to spare, a single is 260 g. Those beyond wood that's too thin stay at 10 g.
  starved = Branch { ..cut_off(branch("starved", "trunk", 0.0, [2, 1])), length_m: 10_000.0 }
  tree = Tree(describe([branch("trunk", none, 10_000.0, [1]), starved]))
  expect pack(tree, Crop.fullest(tree)) == Packout {
    graded: [Bin {}, Bin {}, Bin { apples: 1, weight: 260, worth: 260_000 * 3_600 }],
    undersized: Bin { apples: 3, weight: 30 },
    whole: Bin { apples: 4, weight: 290, worth: 260_000 * 3_600 },
  }
}
