// Why the loads, which are added up one fork at a time, count every apple exactly once.
part of crop

pub proof fn load_is_all_fruit(tree: Tree, branches: [BranchCrop], loads: [Grams], limb: Int) {
  require are_loads_of(tree, branches, loads), 0 <= limb < loads.size
  claim loads[limb].units == fruit_on(tree.parents, branches, limb)

  split_load(tree, branches, loads, limb, loads.size)
}

pub proof fn trunk_bears_everything(tree: Tree, branches: [BranchCrop], loads: [Grams]) {
  require are_loads_of(tree, branches, loads)
  claim loads[0].units == branches.sum(own => milligrams(own))

  load_is_all_fruit(tree, branches, loads, 0)
  prove every at in 0..branches.size { is_on(tree.parents, at, 0) } by { is_on_trunk(tree, at) }
}

pub proof fn is_on_trunk(tree: Tree, at: Int) {
  require 0 <= at < tree.parents.size
  claim is_on(tree.parents, at, 0)
  decreases at

  if at > 0 { is_on_trunk(tree, tree.parents[at]) }
}

// Cut the list of branches in two. A limb's load is its fruit before the cut, plus the loads of
// those branches after the cut that grow straight from a part of it that's before the cut.
proof fn split_load(tree: Tree, branches: [BranchCrop], loads: [Grams], limb: Int, cut: Int) {
  require are_loads_of(tree, branches, loads), 0 <= limb < cut <= loads.size
  claim loads[limb].units
    == fruit_before(tree.parents, branches, limb, cut)
      + hanging(tree.parents, loads, limb, cut, cut)
  decreases cut

  parents = tree.parents
  last = cut - 1
  prove carried(parents, loads, last, 1) == carried(parents, loads, last, cut)
  move_cut(parents, loads, limb, last, cut)
  if last == limb {
    prove fruit_before(parents, branches, limb, last) == 0
  } else {
    split_load(tree, branches, loads, limb, last)
  }
}

// Moving the cut past a branch of the limb leaves that branch's side branches hanging too.
proof fn move_cut(parents: [Size], loads: [Grams], limb: Int, cut: Int, first: Int) {
  claim hanging(parents, loads, limb, cut + 1, first)
    == hanging(parents, loads, limb, cut, first)
      + if is_on(parents, cut, limb) { carried(parents, loads, cut, first) } else { 0 }
  decreases max(loads.size - first, 0)

  if first < loads.size { move_cut(parents, loads, limb, cut, first + 1) }
}

spec fn fruit_before(parents: [Size], branches: [BranchCrop], limb: Int, cut: Int) -> Int {
  range_list(0, cut).sum(at => {
    if is_on(parents, at, limb) and branches.get(at) is some(own) { milligrams(own) } else { 0 }
  })
}

// The loads, from position `first` on, that hang from a part of the limb that's before the cut.
spec fn hanging(parents: [Size], loads: [Grams], limb: Int, cut: Int, first: Int) -> Int {
  range_list(first, loads.size).sum(at => {
    if parents.get(at) is some(parent)
        and parent < cut
        and is_on(parents, parent, limb)
        and loads.get(at) is some(load) {
      load.units
    } else {
      0
    }
  })
}

// Only the loads from `at` on matter to `carried`, and the branch at `at` adds to just its
// parent's.
proof fn carry_one_more(parents: [Size], before: [Grams], after: [Grams], limb: Int, at: Int) {
  require 0 <= at < before.size, before.size == after.size == parents.size
  require every later in at..before.size { after[later] == before[later] }
  claim carried(parents, after, limb, at)
    == carried(parents, before, limb, at + 1)
      + if parents[at] == limb { before[at].units } else { 0 }

  prove carried(parents, after, limb, at) == carried(parents, before, limb, at)
}
