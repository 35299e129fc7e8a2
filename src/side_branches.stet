// Which limbs have apples on their side branches, before any thinning.
import ./crop { is_on }
import ./tree { Tree }

// Whether there are apples on some branch that grows from a limb, directly or through others.
pub spec fn have_fruit(tree: Tree, limb: Int) -> Bool {
  any at in 0..tree.branches.size {
    at != limb and is_on(tree.parents, at, limb) and tree.branches[at].clusters.sum() > 0
  }
}
