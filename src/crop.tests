import ./generated { DrawnTree, any_thinning, varied }
import ./model
import ./orchard { branch, describe, with_spread }
import ./tree { Branch, Description }

fn apples(crop: Crop, at: Size) -> List<Grams> {
  crop.branches[at].clusters.map(cluster => Grams(cluster.apple))
}

// Weights are rounded to milligrams, so the grams of sugar in the fruit are only known to a range.
data Eaten { at_least: F64, at_most: F64 }

fn sugar_eaten(tree: Tree, crop: Crop) -> Eaten {
  kept = crop.branches.sum(own => own.kept)
  gained_grams = F64(crop.loads[0] - tree.growth.fruitlet_grams * kept)
  rounding = 0.0005 * F64(kept)
  Eaten {
    at_least: (gained_grams - rounding) * tree.growth.sugar_fraction,
    at_most: (gained_grams + rounding) * tree.growth.sugar_fraction,
  }
}

test "a single's weight matches one worked out by hand" {
  // The leaves send 0.6875 * (1 - level), and the apple takes 0.375 * 1.1 * level / (level + 0.1).
  // Those are equal at 0.5, where it gains 250 g * 0.55 / 0.6.
  tree = Tree(describe([branch("trunk", none, 0.6875 / 6.0, [1])]))
  crop = Crop.fullest(tree)
  expect apples(crop, 0) == [239.167]
  expect crop.worth(tree) == 239_167 * 3_600
}

test "an apple fed through wood matches one worked out by hand" {
  // The same apple takes 0.34375 g a day at 0.5. This wood, 1 cm2 by 2 m, drops that by 0.06875.
  spur = Branch {
    ..branch("spur", "trunk", 0.0, [1]),
    length_m: 2.0,
    diameter_mm: 20.0 / pi.sqrt(),
  }

  trunk = Branch { ..branch("trunk", none, 0.34375 / 0.43125 / 3.0, []), sunlight: 0.5 }
  expect apples(Crop.fullest(Tree(describe([trunk, spur]))), 1) == [239.167]
}

test "a triple's weight matches one worked out by hand, with none of the usual figures" {
  // Each apple could gain 180 g / 1.5, so the three could take 360 g * 0.2 / 80 = 0.9 g a day. At a
  // level of 0.25 they grow at 0.25 * 1.5 / 0.75 of that speed, and take 0.45. The wood, 4 cm2 by
  // 2 m, drops 0.45 / (0.9 * 4 / 2) = 0.25, and at 0.5 the leaves send 0.25 * 0.8 * 4.5 * 0.5.
  growth = Growth {
    days_to_harvest: 80,
    fruitlet_grams: 20,
    full_size_grams: 200,
    leaf_sugar_grams_per_m2_day: 4.5,
    sugar_fraction: 0.2,
    half_saturation: 0.5,
    cluster_crowding: 0.25,
    wood_conductance: 0.9,
  }

  trunk = Branch { ..branch("trunk", none, 0.25, []), sunlight: 0.8 }
  spur = Branch {
    ..branch("spur", "trunk", 0.0, [5]),
    length_m: 2.0,
    diameter_mm: 40.0 / pi.sqrt(),
  }

  tree = Tree(Description { ..describe([trunk, spur]), growth, max_per_cluster: 3 })
  expect apples(Crop.fullest(tree), 1) == [80]
}

test "every weight is the plain model's, to the nearest milligram" (seed: u32, thinning_seed: u32) {
  described = varied(seed)
  crop = any_thinning(Tree(described), thinning_seed)
  kept = crop.branches.map(own => own.clusters.map(cluster => Int(cluster.kept)))
  expected = model.apple_grams(described, kept)
  for at, own in crop.branches {
    for place, cluster in own.clusters {
      if cluster.kept > 0 {
        expect (F64(cluster.apple) - expected[at][place]).abs() <= 0.000_501
      }
    }
  }
}

test "with no leaves the apples don't grow, and are worth nothing" {
  tree = Tree(describe([branch("trunk", none, 0.0, [1, 5])]))
  crop = Crop.fullest(tree)
  expect apples(crop, 0) == [10, 10] and crop.loads == [30] and crop.worth(tree) == 0
  expect crop.branches[0].kept == 3 and crop.branches[0].pulled == 3
}

test "with sugar to spare a single reaches full size, and a double is smaller" {
  crop = Crop.fullest(Tree(describe([branch("trunk", none, 10_000.0, [1, 5])])))
  expect apples(crop, 0) == [260, 241.481]
}

test "thinning one branch makes another's apples larger" {
  tree = Tree(describe([
    branch("trunk", none, 0.3, []),
    branch("north", "trunk", 0.0, [4, 4, 4]),
    branch("south", "trunk", 0.0, [4, 4, 4]),
  ]))
  full = Crop.fullest(tree)
  expect apples(full.keeping(tree, 1, 2), 2)[0] > apples(full, 2)[0]
}

test "a limb's load is every apple that's beyond it" (drawn: DrawnTree) {
  tree = drawn.tree()
  crop = Crop.fullest(tree)
  var loads = List.filled(tree.branches.size, Grams(0))
  for at, own in crop.branches {
    for cluster in own.clusters {
      var limb = at
      loop {
        loads[limb] += cluster.apple * cluster.kept
        if limb == 0 { break }
        limb = tree.parents[limb]
      }
    }
  }

  expect crop.loads == loads
}

test "a branch is worth the sum of its apples, however many different counts its clusters keep" {
  clusters = List.filled_by(60, at => ClusterSize(at * 7 % 20 + 1))
  described = Description {
    ..describe([branch("trunk", none, 50.0, clusters)]),
    max_per_cluster: 20,
  }

  tree = Tree(with_spread(described, 0.3))
  crop = Crop.fullest(tree)
  expect crop.worth(tree) == crop.branches[0].clusters.sum(cluster => {
    cluster.kept * tree.grades.average_worth(cluster.apple, 0.3)
  })
}

test "the fruit holds no more new sugar than the leaves could make" (drawn: DrawnTree) {
  tree = drawn.tree()
  expect sugar_eaten(tree, Crop.fullest(tree)).at_least
    <= tree.branches.sum(own => own.leaf_m2) * 6.0 * 100.0
}

test "the fruit gets no more sugar than the sunlit leaves supply" (seed: u32, thinning_seed: u32) {
  tree = Tree(varied(seed))
  expect sugar_eaten(tree, any_thinning(tree, thinning_seed)).at_least
    <= model.season_sugar(varied(seed))
}

// The sap of a starving tree is nearly empty, so its leaves hold almost nothing back. That's where
// the rule is closest to being broken.
test "a starving crop gets at least 99% of the leaves' sugar, and never more than all" (seed: u32) {
  var described = varied(seed)
  described.growth.half_saturation = 0.001
  for edit own in described.branches {
    own.leaf_m2 = 0.02 + own.leaf_m2 / 4.0
    own.clusters = List.filled(40, ClusterSize(3))
  }

  tree = Tree(described)
  supplied = model.season_sugar(described)
  eaten = sugar_eaten(tree, Crop.fullest(tree))
  expect eaten.at_most >= 0.99 * supplied and eaten.at_least <= supplied
}

test "figures at the ends of their ranges make no sugar from nothing" (
  growth: Growth,
  trunk: Branch,
  others: [(u8, Branch?); 3],
) {
  var branches: List<Branch> = [Branch { ..trunk, name: "0", grows_from: none, keep: none }]
  for (limb, drawn) in others {
    at = branches.size
    side = drawn else continue
    branches.push(Branch { ..side, name: "{at}", grows_from: "{Int(limb) % at}", keep: none })
  }

  described = Description { ..describe(branches), growth, max_per_cluster: 1_000 }
  tree = Tree(described)
  expect sugar_eaten(tree, Crop.fullest(tree)).at_least <= model.season_sugar(described)
}
