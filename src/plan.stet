// Chooses which apples to remove.
import random
import ./crop { Crop, is_crop_of, worth_of }
import ./limbs { is_borne }
import ./small_changes { change_a_few, open_branches }
import ./tree { Tree }
import ./two_counts

const max_trials = 20_000
const overload_share = 10  // At first, a step may add a tenth of an apple to the overload.

// Returns the crop if apples are only pulled for the fixed counts, the cluster maximum and the
// limbs' strength. Fails if small changes find no way for the limbs to bear the fixed counts.
pub fn least_thinned(tree: Tree) -> Crop {
  claim if succeeds {
    is_borne(tree, result) and crop.has_fixed_counts(tree, result.branches)
  }

  claim if is_borne(tree, Crop.fullest(tree)) { succeeds and result == Crop.fullest(tree) }

  // It only fails for a limb with fixed apples, so never for a tree that has none.
  claim if fails limbs.Overloaded { limb } { limbs.carries_fixed_apples(tree, limb) }

  // No apple is pulled that the limbs have room for.
  claim if succeeds {
    every at in 0..tree.branches.size { not has_room(tree, result, at) }
  }

  lightened = limbs.lighten(tree, Crop.fullest(tree)) catch _ {
    limbs.lighten(tree, least_overloaded(tree))
  }

  // The last apple that's pulled off a limb may leave room for smaller ones that went before it.
  refill(tree, lightened)
}

// Puts apples back wherever there's room.
fn refill(tree: Tree, take thinned: Crop) -> Crop {
  proved require is_borne(tree, thinned)
  claim is_borne(tree, result)
  claim every at in 0..tree.branches.size { not has_room(tree, result, at) }
  claim if every at in 0..tree.branches.size { not has_room(tree, old thinned, at) } {
    result == old thinned
  }

  var current = thinned
  loop {
    decreases pulled_count(current)

    var has_changed = false
    spec start = current
    for at in 0..tree.branches.size {
      invariant is_borne(tree, current)
      invariant if has_changed {
        pulled_count(current) < pulled_count(start)
      } else {
        current == start and every done in 0..at { not has_room(tree, start, done) }
      }

      current = put_one_back(tree, current, at) else continue
      has_changed = true
    }

    if not has_changed { return current }
  }
}

// Fixed apples grow heavier as others are pulled, so whether their limb can bear them may depend on
// which others go. This wanders among nearby crops until it meets one that the tree can bear, or
// else returns the nearest. A step may add to the overload, by a slack that shrinks to nothing.
fn least_overloaded(tree: Tree) -> Crop {
  claim is_crop_of(tree, result)

  var current = Crop.fullest(tree), current_excess = limbs.excess(tree, current)
  open = open_branches(tree)
  if open.is_empty() { return current }

  var best = current, best_excess = current_excess, rng = random.new(0)
  apple_weight = current.loads[0].units / current.branches.sum(branch => branch.kept)
  for left in reverse 0..max_trials {
    candidate = change_a_few(tree, current, open, edit rng)
    if limbs.can_bear(tree, candidate) { return candidate }

    excess = limbs.excess(tree, candidate)
    if excess < best_excess {
      best = candidate
      best_excess = excess
    }

    if excess <= current_excess + apple_weight / overload_share * left / max_trials {
      current = candidate
      current_excess = excess
    }
  }

  best
}

// Whether a branch could keep one more apple, within the cluster maximum and every limb's limit.
spec fn has_room(tree: Tree, current: Crop, at: Size) -> Bool {
  kept = current.branches[at].kept
  tree.branches[at].keep is none
    and kept < crop.capacity(tree, at)
    and is_borne(tree, current.keeping(tree, at, kept + 1))
}

spec fn pulled_count(current: Crop) -> Int { current.branches.sum(branch => branch.pulled) }

// Returns the crop with one more apple on a branch, or none if there's no room for it.
fn put_one_back(tree: Tree, current: Crop, at: Size) -> Crop? {
  proved require is_crop_of(tree, current) and at < tree.branches.size
  claim (result is not none) == has_room(tree, current, at)
  claim if result is some(next) {
    is_borne(tree, next) and 0 <= pulled_count(next) < pulled_count(current)
  }

  kept = current.branches[at].kept
  if tree.is_fixed(at) or kept >= crop.capacity(tree, at) { return none }
  fuller = current.keeping(tree, at, kept + 1)
  if limbs.can_bear(tree, fuller) { fuller } else { none }
}

// `least` is the lightly thinned crop, which the report compares with `best`.
pub data Plan { best: Crop, least: Crop }

// Fails if it finds no way for the limbs to bear the fixed counts.
pub fn choose(tree: Tree) -> Plan {
  claim terminates
  claim succeeds == (least_thinned(tree) returns _ or two_counts.best(tree) is not none)
  claim if least_thinned(tree) returns _ { succeeds and result.least == least_thinned(tree) }

  // It only fails for a limb with fixed apples, so never for a tree that has none.
  claim if fails limbs.Overloaded { limb } { limbs.carries_fixed_apples(tree, limb) }

  // If any limbs are too weak for their fixed apples, a refusal names the last of them.
  claim if fails limbs.Overloaded { limb } {
    every other in 0..tree.branches.size {
      if limbs.is_too_weak(tree, other) { other <= limb and limbs.is_too_weak(tree, limb) }
    }
  }

  claim if succeeds {
    is_borne(tree, result.best) and crop.has_fixed_counts(tree, result.best.branches)
  }

  claim if succeeds {
    is_borne(tree, result.least)
      and crop.has_fixed_counts(tree, result.least.branches)
      and every at in 0..tree.branches.size { not has_room(tree, result.least, at) }
  }

  claim if succeeds { worth_of(tree, result.best) >= worth_of(tree, result.least) }

  // No apple is pulled beyond what the limits demand, unless the crop is then worth more.
  claim if succeeds {
    worth_of(tree, result.best) > worth_of(tree, result.least) or result.best == result.least
  }

  // No other count on any one branch that isn't fixed would be worth more, if the tree could bear
  // it.
  claim if succeeds { small_changes.is_settled(tree, result.best) }

  rival = two_counts.best(tree)
  least = least_thinned(tree) catch e {
    borne = rival else fail limbs.Overloaded { limb: limbs.last_too_weak(tree) else e.limb }
    return plan_around(tree, borne)
  }

  best = small_changes.search(tree, least)
  if rival is some(other) and other.worth(tree) > best.worth(tree) {
    Plan { best: small_changes.settle(tree, other), least }
  } else {
    Plan { best, least }
  }
}

// Plans a tree whose limits are so tight that small changes found no crop that it could bear. The
// full search by small changes would be very slow there, so this makes one short one.
fn plan_around(tree: Tree, borne: Crop) -> Plan {
  proved require is_borne(tree, borne)

  least = refill(tree, borne)
  start = if borne.worth(tree) > least.worth(tree) { borne } else { least }
  Plan { best: small_changes.search_briefly(tree, start), least }
}
