// Chooses which apples to remove.
import ./crop { Crop }
import ./limbs { is_borne }
import ./tree { Tree }

// Returns the crop if apples are only pulled for the cluster maximum and the limbs' strength.
pub fn least_thinned(tree: Tree) -> Crop {
  claim is_borne(tree, result)

  limbs.lighten(tree, Crop.fullest(tree))
}

// Prices jump from grade to grade, so a crop's value can stay flat or dip before it rises again.
// So this pulls the smallest apple until the tree is bare, and returns the best crop on the way.
pub fn choose(tree: Tree) -> Crop {
  claim is_borne(tree, result)
  claim result.worth >= least_thinned(tree).worth

  var current = least_thinned(tree), best = current
  while limbs.pull_smallest(tree, current, 0) is some(next) {
    current = limbs.lighten(tree, next)
    if current.worth > best.worth { best = current }
  }

  best
}
