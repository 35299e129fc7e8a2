import ./orchard { DrawnTree, branch, describe }
import ./tree { Branch, Load }

fn kept_once_lightened(branches: [Branch]) -> List<Int> {
  tree = Tree(describe(branches))
  lighten(tree, Crop.fullest(tree)).branches.map(own => own.kept)
}

test "a limb may carry exactly its limit, but not a gram more" {
  // With no leaves, each apple stays at 10 g.
  expect kept_once_lightened([branch("trunk", none, 0.0, [2, 2], 0.04)]) == [4]
  expect kept_once_lightened([branch("trunk", none, 0.0, [2, 2], 0.039)]) == [3]
  expect kept_once_lightened([branch("trunk", none, 0.0, [2, 2], 0)]) == [0]
}

test "a limb with no fruit of its own is lightened through its side branches, and no others" {
  expect kept_once_lightened([
    branch("trunk", none, 0.0, []),
    branch("weak", "trunk", 0.0, [], 0.02),
    branch("strong", "trunk", 0.0, [2, 2]),
    branch("side", "weak", 0.0, [1, 1, 1]),
  ]) == [0, 0, 4, 2]
}

test "lightening one limb can overload another, which is then lightened too" {
  branches = [
    branch("trunk", none, 0.3, []),
    branch("first", "trunk", 0.0, [2, 2, 2, 2], 0),
    branch("second", "trunk", 0.0, [1, 1, 1], 0.5),
  ]
  expect Crop.fullest(Tree(describe(branches))).loads[2] < 500
  expect kept_once_lightened(branches) == [0, 0, 2]
}

test "any tree can be lightened" (drawn: DrawnTree) {
  tree = drawn.tree()
  for limb, load in lighten(tree, Crop.fullest(tree)).loads {
    expect F64(load) <= F64(tree.branches[limb].max_load_kg) * 1_000.0 + 1e-6
  }
}
