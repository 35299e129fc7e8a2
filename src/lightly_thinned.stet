// Finds the lightly thinned crop, in which apples are only pulled for the fixed counts, the cluster
// maximum and the limbs' strength. The search starts from it, and the report compares with it.
import random
import ./crop { Crop, is_crop_of }
import ./limbs { is_borne }
import ./small_changes { change_a_few, open_branches }
import ./tree { Tree }

const overload_trials = 20_000
const overload_share = 10  // At first, a step may add a tenth of an apple to the overload.

pub data Found { least: Crop, is_from_fallback: Bool }

// Pulls apples until the limbs can bear the crop, and then puts back those that there's room for.
// If that way finds no crop that they can bear, the apples are put back on `fallback`, which is one
// that another search found. Fails if there's neither.
pub fn find(tree: Tree, fallback: Crop? = none) -> Found {
  proved require if fallback is some(borne) { is_borne(tree, borne) }
  claim succeeds == (pull_until_borne(tree) returns _ or fallback is not none)
  claim if pull_until_borne(tree) returns _ {
    succeeds
      and not result.is_from_fallback
      and result.least == refill(tree, pull_until_borne(tree))
  }

  claim if succeeds {
    is_borne(tree, result.least)
      and crop.has_fixed_counts(tree, result.least.branches)
      and is_full(tree, result.least)
  }

  claim if is_borne(tree, Crop.fullest(tree)) { succeeds and result.least == Crop.fullest(tree) }

  // It only fails for a limb with fixed apples, so never for a tree that has none.
  claim if fails limbs.Overloaded { limb } { limbs.carries_fixed_apples(tree, limb) }

  lightened = pull_until_borne(tree) catch e {
    borne = fallback else fail e
    return Found { least: refill(tree, borne), is_from_fallback: true }
  }

  // The last apple that's pulled off a limb may leave room for smaller ones that went before it.
  Found { least: refill(tree, lightened), is_from_fallback: false }
}

// No apple is pulled that the limbs have room for.
pub spec fn is_full(tree: Tree, current: Crop) -> Bool {
  every at in 0..tree.branches.size { not has_room(tree, current, at) }
}

// Whether a branch could keep one more apple, within the cluster maximum and every limb's limit.
spec fn has_room(tree: Tree, current: Crop, at: Size) -> Bool {
  kept = current.branches[at].kept
  tree.branches[at].keep is none
    and kept < crop.capacity(tree, at)
    and is_borne(tree, current.keeping(tree, at, kept + 1))
}

// Pulls the smallest apples off overloaded limbs. If that makes fixed ones too heavy, it tries
// again from the crop that small changes find to be the least overloaded.
fn pull_until_borne(tree: Tree) -> Crop {
  limbs.lighten(tree, Crop.fullest(tree)) catch _ { limbs.lighten(tree, least_overloaded(tree)) }
}

// Fixed apples grow heavier as others are pulled, so whether their limb can bear them may depend on
// which others go. This wanders among nearby crops until it meets one that the tree can bear, or
// else returns the nearest. A step may add to the overload, by a slack that shrinks to nothing.
fn least_overloaded(tree: Tree) -> Crop {
  claim is_crop_of(tree, result)

  var current = Crop.fullest(tree), current_excess = limbs.excess(tree, current)
  open = open_branches(tree)
  if open.is_empty() { return current }

  var best = current, best_excess = current_excess, rng = random.new(0)
  apple_weight = current.loads[0].units / current.branches.sum(branch => branch.kept)
  for left in reverse 0..overload_trials {
    candidate = change_a_few(tree, current, open, edit rng)
    if limbs.can_bear(tree, candidate) { return candidate }

    excess = limbs.excess(tree, candidate)
    if excess < best_excess {
      best = candidate
      best_excess = excess
    }

    if excess <= current_excess + apple_weight / overload_share * left / overload_trials {
      current = candidate
      current_excess = excess
    }
  }

  best
}

// Puts apples back wherever there's room.
fn refill(tree: Tree, take thinned: Crop) -> Crop {
  proved require is_borne(tree, thinned)
  claim is_borne(tree, result) and is_full(tree, result)
  claim if is_full(tree, old thinned) { result == old thinned }

  var current = thinned
  loop {
    decreases pulled_count(current)

    var has_changed = false
    spec start = current
    for at in 0..tree.branches.size {
      invariant is_borne(tree, current)
      invariant if has_changed {
        pulled_count(current) < pulled_count(start)
      } else {
        current == start and every done in 0..at { not has_room(tree, start, done) }
      }

      current = put_one_back(tree, current, at) else continue
      has_changed = true
    }

    if not has_changed { return current }
  }
}

spec fn pulled_count(current: Crop) -> Int { current.branches.sum(branch => branch.pulled) }

// Returns the crop with one more apple on a branch, or none if there's no room for it.
fn put_one_back(tree: Tree, current: Crop, at: Size) -> Crop? {
  proved require is_crop_of(tree, current) and at < tree.branches.size
  claim (result is not none) == has_room(tree, current, at)
  claim if result is some(next) {
    is_borne(tree, next) and 0 <= pulled_count(next) < pulled_count(current)
  }

  kept = current.branches[at].kept
  if tree.is_fixed(at) or kept >= crop.capacity(tree, at) { return none }
  fuller = current.keeping(tree, at, kept + 1)
  if limbs.can_bear(tree, fuller) { fuller } else { none }
}
