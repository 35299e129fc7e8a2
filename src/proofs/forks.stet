// Why looking at one fork at a time finds every apple beyond a limb, and no others.
part of side_branches

// Whether a branch from position `first` on grows straight from the limb, and has apples on it or
// beyond it.
spec fn has_fruiting_fork(tree: Tree, limb: Int, first: Size) -> Bool {
  any side in first..tree.branches.size {
    tree.parents[side] == limb
      and (tree.branches[side].clusters.sum() > 0 or have_fruit(tree, side))
  }
}

proof fn one_fork_at_a_time(tree: Tree, limb: Int) {
  claim have_fruit(tree, limb) == has_fruiting_fork(tree, limb, 1)

  // A branch is beyond a limb just when it's on one that grows straight from that limb.
  prove every at in 0..tree.branches.size {
    (at != limb and is_on(tree.parents, at, limb)) == any side in 1..tree.branches.size {
      tree.parents[side] == limb and is_on(tree.parents, at, side)
    }
  }
}
