import ./orchard { branch, describe }
import ./tree { Branch, Description }

fn kept(branches: [Branch]) -> List<Int> {
  choose(Tree(describe(branches))).branches.map(own => own.kept)
}

test "a light crop is only thinned to the grower's maximum" {
  expect kept([branch("trunk", none, 2.0, [5, 1, 3])]) == [5]
}

test "a tree whose apples are all undersized is thinned until they pay" {
  tree = Tree(describe([branch("trunk", none, 0.3, List.filled(20, 4))]))
  full = Crop.fullest(tree)
  expect full.worth == 0 and full.keeping(tree, 0, 39).worth == 0

  chosen = choose(tree)
  expect chosen.worth > 0
  for keep in 0..=40 { expect full.keeping(tree, 0, keep).worth <= chosen.worth }
}

test "no work is asked for if no thinning would pay" {
  expect kept([branch("trunk", none, 0.0, [5, 1, 3])]) == [5]
}

test "a tree may have no fruit, or be allowed none" {
  expect kept([branch("trunk", none, 1.0, [])]) == [0]
  young = Description { ..describe([branch("trunk", none, 1.0, [5, 3])]), max_per_cluster: 0 }
  expect choose(Tree(young)).branches[0].pulled == 8
}
