import ./exhaustive { best_of_all }
import ./orchard { branch, cut_off, describe }
import ./plan

test "a branch that's cut off from the rest settles for the grade that it can reach" {
  // The way down strips the starved branch while it's still thinning the trunk for larger apples.
  starved = cut_off(branch("starved", "trunk", 0.085, [2, 2, 2]))
  tree = Tree(describe([branch("trunk", none, 1.2, List.filled(20, 3)), starved]))
  planned = plan.choose(tree)
  expect planned.best.worth(tree) > best_on_the_way_down(tree, planned.least).worth(tree)
  expect planned.best.worth(tree) == best_of_all(tree)
}

// On trees this small, the earlier stages leave nothing for the last one to find.
test "the last stage finds a branch's best count, from too many apples or too few" {
  tree = Tree(describe([branch("trunk", none, 0.3, List.filled(20, 4))]))
  start = Crop.fullest(tree).keeping(tree, 0, each(0, 40))
  expect best_for_branch(tree, start, 0).worth(tree) == best_of_all(tree)
}
