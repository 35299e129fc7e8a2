// Which limbs have apples on their side branches, before any thinning.
part proofs/forks

import ./crop { is_on }
import ./tree { Tree }

// Whether there are apples on some branch that grows from a limb, directly or through others.
pub spec fn have_fruit(tree: Tree, limb: Int) -> Bool {
  any at in 0..tree.branches.size {
    at != limb and is_on(tree.parents, at, limb) and tree.branches[at].clusters.sum() > 0
  }
}

// Returns, for each limb, whether its side branches have apples.
pub fn find_fruit(tree: Tree) -> List<Bool> {
  claim result.size == tree.branches.size
  claim every limb, is_found in result { is_found == have_fruit(tree, limb) }

  // A branch is listed before its side branches, so going backward finishes with those first.
  var found = List.filled(tree.branches.size, false)
  for at in reverse 1..found.size {
    invariant every limb, is_found in found { is_found == has_fruiting_fork(tree, limb, at) }

    proof one_fork_at_a_time(tree, at)
    if found[at] or tree.branches[at].clusters.sum() > 0 { found[tree.parents[at]] = true }
  }

  found
}
