// Slow searches that try every count, to compare the program's searches with.
import ./crop { Crop }
import ./grades { Worth }
import ./limbs
import ./orchard { branch, fixed }
import ./scaffolds { most_on, with_all_fixed }
import ./tree { Description, FixedCount, Tree }

// Returns the most that any evenly spread plan with the fixed counts is worth, within the limits.
pub fn best_of_all(tree: Tree) -> Worth {
  var best = i128(0)
  for given in EveryCrop(tree) {
    if is_within_limits(tree, given) { best = max(best, given.worth(tree)) }
  }

  best
}

pub fn can_ever_bear(tree: Tree) -> Bool {
  EveryCrop(tree).any(given => limbs.can_bear(tree, given))
}

// Tries every count on the west laterals with every count on the others, by fixing them all.
// Returns the most that any such plan is worth, or none if the tree can't bear one.
pub fn best_with_two_counts(described: Description) -> Worth? {
  var best: Worth? = none
  for west in 0..=most_on(described, "west 1") {
    for rest in 0..=most_on(described, "east 1") {
      sample = Tree(with_all_fixed(described, FixedCount(west), FixedCount(rest)))
      planned = Crop.fullest(sample)
      if limbs.can_bear(sample, planned) { best = max(best else 0, planned.worth(sample)) }
    }
  }

  best
}

// Goes through every count on every branch that isn't fixed, as an odometer does.
type EveryCrop { tree: Tree, counts: List<Int>, is_done: Bool = false }

fn EveryCrop.new(tree: Tree) -> EveryCrop {
  EveryCrop { tree, counts: List.filled(tree.branches.size, 0) }
}

EveryCrop is Iterator {
  fn next(edit self) -> Crop? {
    if @is_done { return none }

    given = Crop.up_to(@tree, @counts)
    for at in reverse 0..@counts.size {
      if not @tree.is_fixed(at) and @counts[at] < crop.capacity(@tree, at) {
        @counts[at] += 1
        return given
      }

      @counts[at] = 0
    }

    @is_done = true
    given
  }
}

// This works out the heavy loads for itself, so that it can't share a slip with `limbs.can_bear`.
fn is_within_limits(tree: Tree, given: Crop) -> Bool {
  squares = squared_weights(tree, given)
  for limb, load in given.loads {
    margin = 2.0 * F64(tree.growth.size_spread) * F64(squares[limb]).sqrt()
    if F64(load.units) + margin > F64(tree.branches[limb].max_load_kg.units * 1_000) {
      return false
    }
  }

  true
}

fn squared_weights(tree: Tree, given: Crop) -> List<Int> {
  var squares = List.filled(given.branches.size, 0)
  for at, own in given.branches {
    sum = own.clusters.sum(cluster => cluster.kept * cluster.apple.units * cluster.apple.units)
    var limb = at
    loop {
      squares[limb] += sum
      if limb == 0 { break }
      limb = tree.parents[limb]
    }
  }

  squares
}

test "every pair of counts is tried once, and a fixed count is left alone" {
  tree = Tree(orchard.describe([
    branch("trunk", none, 0.0, [1]),
    fixed(branch("leader", "trunk", 0.0, [2, 2]), 3),
    branch("side", "trunk", 0.0, [5]),
  ]))
  expect EveryCrop(tree).map(given => given.branches.map(own => own.kept))
    == [[0, 3, 0], [0, 3, 1], [0, 3, 2], [1, 3, 0], [1, 3, 1], [1, 3, 2]]
}
