import ./generated { DrawnTree, any_thinning, varied }
import ./orchard { branch, describe, fixed, with_spread }
import ./sizes { SizeSpread }
import ./tree { Branch }

fn kept_once_lightened(branches: [Branch], spread: SizeSpread = 0) -> List<Int> {
  tree = Tree(with_spread(describe(branches), spread))
  lighten(tree, Crop.fullest(tree)).branches.map(own => own.kept)
}

test "a limb may carry exactly its limit, but not a gram more" {
  // With no leaves, each apple stays at 10 g.
  expect kept_once_lightened([branch("trunk", none, 0.0, [2, 2], 0.04)]) == [4]
  expect kept_once_lightened([branch("trunk", none, 0.0, [2, 2], 0.039)]) == [3]
  expect kept_once_lightened([branch("trunk", none, 0.0, [2, 2], 0)]) == [0]
}

test "a heavy load may equal the limit, but not pass it by any amount" {
  // Four apples of 10 g have a margin of 4 g for each 0.1 of spread.
  expect kept_once_lightened([branch("trunk", none, 0.0, [2, 2], 0.044)], 0.1) == [4]
  expect kept_once_lightened([branch("trunk", none, 0.0, [2, 2], 0.044)], 0.101) == [3]

  // 2,501 of them have one of 1.0002 g for a spread of 0.001, so they're 0.2 mg over.
  clusters = List.filled(2_501, tree.ClusterSize(1))
  expect kept_once_lightened([branch("trunk", none, 0.0, clusters, 25.011)], 0.001) == [2_500]
}

test "a limb with no fruit of its own is lightened through its side branches, and no others" {
  expect kept_once_lightened([
    branch("trunk", none, 0.0, []),
    branch("weak", "trunk", 0.0, [], 0.02),
    branch("strong", "trunk", 0.0, [2, 2]),
    branch("side", "weak", 0.0, [1, 1, 1]),
  ]) == [0, 0, 4, 2]
}

test "lightening one limb can overload another, which is then lightened too" {
  branches = [
    branch("trunk", none, 0.3, []),
    branch("first", "trunk", 0.0, [2, 2, 2, 2], 0),
    branch("second", "trunk", 0.0, [1, 1, 1], 0.5),
  ]
  expect Crop.fullest(Tree(describe(branches))).loads[2] < 500
  expect kept_once_lightened(branches) == [0, 0, 2]
}

test "a limb is lightened around its fixed apples, and fails if they alone are too heavy" {
  tip = fixed(branch("tip", "limb", 0.0, [2, 2]), 3)
  trunk = branch("trunk", none, 0.0, [1])
  expect kept_once_lightened([trunk, branch("limb", "trunk", 0.0, [2, 2], 0.04), tip]) == [1, 1, 3]
  expect kept_once_lightened([trunk, branch("limb", "trunk", 0.0, [2, 2], 0.03), tip]) == [1, 0, 3]
  expect kept_once_lightened([
    trunk,
    branch("limb", "trunk", 0.0, [2, 2], 0.029),
    tip,
  ]) fails Overloaded { limb: 1 }
}

test "the order decides which of two branches makes room" {
  tree = Tree(describe([
    branch("trunk", none, 0.0, [], 1.7),
    branch("singles", "trunk", 9.0, [1, 1, 1, 1]),
    branch("doubles", "trunk", 9.0, [2, 2]),
  ]))
  full = Crop.fullest(tree)
  expect lighten(tree, full, :smallest_first).branches.map(own => own.kept) == [0, 4, 2]
  expect lighten(tree, full, :largest_first).branches.map(own => own.kept) == [0, 2, 4]
}

test "any tree can be lightened" (drawn: DrawnTree) {
  tree = drawn.tree()
  for limb, load in lighten(tree, Crop.fullest(tree), each(Order.all)).loads {
    expect F64(load) <= F64(tree.branches[limb].max_load_kg) * 1_000.0 + 1e-6
  }
}

test "the apple that's pulled is the smallest on the tree" (seed: u32, thinning_seed: u32) {
  tree = Tree(varied(seed))
  before = any_thinning(tree, thinning_seed)
  after = pull_one(tree, before, 0, :smallest_first) else {
    expect before.loads[0] == 0
    return
  }

  all_clusters = before.branches.flat_map(own => own.clusters)
  smallest = all_clusters.filter(cluster => cluster.kept > 0).map(cluster => cluster.apple).min()
  var pulled = List<grades.AppleWeight>()
  for at, cluster in after.branches.flat_map(own => own.clusters) {
    if cluster.kept != all_clusters[at].kept { pulled.push(all_clusters[at].apple) }
  }

  expect pulled.size == 1 and pulled[0] == smallest
}
