import ./orchard { DrawnTree, branch, describe }
import ./tree { Branch, Description }

fn apples(crop: Crop, at: Size) -> List<Grams> {
  crop.branches[at].clusters.map(cluster => Grams(cluster.apple))
}

test "a single's weight matches one worked out by hand" {
  // The leaves send 0.6875 * (1 - level), and the apple takes 0.375 * 1.1 * level / (level + 0.1).
  // Those are equal at 0.5, where it gains 250 g * 0.55 / 0.6.
  tree = Tree(describe([branch("trunk", none, 0.6875 / 6.0, [1])]))
  crop = Crop.fullest(tree)
  expect apples(crop, 0) == [239.167]
  expect crop.worth == 239_167 * 3_600
}

test "an apple fed through wood matches one worked out by hand" {
  // The same apple takes 0.34375 g a day at 0.5. This wood, 1 cm2 by 2 m, drops that by 0.06875.
  spur = Branch {
    ..branch("spur", "trunk", 0.0, [1]),
    length_m: 2.0,
    diameter_mm: 20.0 / pi.sqrt(),
  }

  trunk = Branch { ..branch("trunk", none, 0.34375 / 0.43125 / 3.0, []), sunlight: 0.5 }
  expect apples(Crop.fullest(Tree(describe([trunk, spur]))), 1) == [239.167]
}

test "with no leaves the apples don't grow, and are worth nothing" {
  crop = Crop.fullest(Tree(describe([branch("trunk", none, 0.0, [1, 5])])))
  expect apples(crop, 0) == [10, 10] and crop.loads == [30] and crop.worth == 0
  expect crop.branches[0].kept == 3 and crop.branches[0].pulled == 3
}

test "with sugar to spare a single reaches full size, and a double is smaller" {
  crop = Crop.fullest(Tree(describe([branch("trunk", none, 10_000.0, [1, 5])])))
  expect apples(crop, 0) == [260, 241.481]
}

test "thinning one branch makes another's apples larger" {
  tree = Tree(describe([
    branch("trunk", none, 0.3, []),
    branch("north", "trunk", 0.0, [4, 4, 4]),
    branch("south", "trunk", 0.0, [4, 4, 4]),
  ]))
  full = Crop.fullest(tree)
  expect apples(full.keeping(tree, 1, 2), 2)[0] > apples(full, 2)[0]
}

test "a limb's load is every apple that's beyond it" (drawn: DrawnTree) {
  tree = drawn.tree()
  crop = Crop.fullest(tree)
  var loads = List.filled(tree.branches.size, Grams(0))
  for at, own in crop.branches {
    for cluster in own.clusters {
      var limb = at
      loop {
        loads[limb] += cluster.apple * cluster.kept
        if limb == 0 { break }
        limb = tree.parents[limb]
      }
    }
  }

  expect crop.loads == loads
}

test "the fruit holds no more new sugar than the leaves could make" (drawn: DrawnTree) {
  tree = drawn.tree()
  crop = Crop.fullest(tree)
  kept = crop.branches.sum(own => own.kept)
  gained_grams = F64(crop.loads[0]) - 10.0 * F64(kept)
  rounding = 0.0005 * F64(kept)
  expect (gained_grams - rounding) * 0.15 <= tree.branches.sum(own => own.leaf_m2) * 6.0 * 100.0
}
