// Why an overloaded limb always has an apple to pull, unless it carries fixed ones.
part of limbs

proof fn bare_limb_has_no_load(tree: Tree, current: Crop, limb: Size) {
  require is_crop_of(tree, current), limb < tree.branches.size
  require has_only_fixed_apples(tree, current, limb)
  claim carries_fixed_apples(tree, limb)
    or (current.loads[limb] == 0 and heavy.squared_margin(tree, current.branches, limb) == 0)

  crop.load_is_all_fruit(tree, current.branches, current.loads, limb)
  if not carries_fixed_apples(tree, limb) {
    prove every at, own in current.branches {
      if crop.is_on(tree.parents, at, limb) {
        crop.milligrams(own) == 0 and heavy.squares(own) == 0
      }
    } by {
      if crop.is_on(tree.parents, at, limb) { no_apples_weigh_nothing(own) }
    }
  }
}

proof fn no_apples_weigh_nothing(own: crop.BranchCrop) {
  require own.clusters.sum(cluster => cluster.kept) == 0
  claim crop.milligrams(own) == 0 and heavy.squares(own) == 0
}
