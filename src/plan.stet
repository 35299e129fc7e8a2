// Chooses which apples to remove.
import random
import ./crop { Crop, is_crop_of, worth_of }
import ./limbs { Order, is_borne }
import ./tree { Tree }
import ./two_counts

const trials_per_apple = 500
const max_trials = 20_000
const usual_reach = 6  // the most apples that a small change puts back or pulls
const crowded_starts = 6
const crowded_share = 5    // Each crowded start gets a fifth of the trials.
const overload_share = 10  // At first, a step may add a tenth of an apple to the overload.

// Returns the crop if apples are only pulled for the fixed counts, the cluster maximum and the
// limbs' strength. Fails if small changes find no way for the limbs to bear the fixed counts.
pub fn least_thinned(tree: Tree) -> Crop {
  claim if succeeds {
    is_borne(tree, result) and crop.has_fixed_counts(tree, result.branches)
  }

  claim if is_borne(tree, Crop.fullest(tree)) { succeeds and result == Crop.fullest(tree) }

  // It only fails for a limb with fixed apples, so never for a tree that has none.
  claim if fails limbs.Overloaded { limb } { limbs.carries_fixed_apples(tree, limb) }

  // No apple is pulled that the limbs have room for.
  claim if succeeds {
    every at in 0..tree.branches.size { not has_room(tree, result, at) }
  }

  lightened = limbs.lighten(tree, Crop.fullest(tree)) catch _ {
    limbs.lighten(tree, least_overloaded(tree))
  }

  // The last apple that's pulled off a limb may leave room for smaller ones that went before it.
  refill(tree, lightened)
}

// Puts apples back wherever there's room.
fn refill(tree: Tree, take thinned: Crop) -> Crop {
  proved require is_borne(tree, thinned)
  claim is_borne(tree, result)
  claim every at in 0..tree.branches.size { not has_room(tree, result, at) }
  claim if every at in 0..tree.branches.size { not has_room(tree, old thinned, at) } {
    result == old thinned
  }

  var current = thinned
  loop {
    decreases pulled_count(current)

    var has_changed = false
    spec start = current
    for at in 0..tree.branches.size {
      invariant is_borne(tree, current)
      invariant if has_changed {
        pulled_count(current) < pulled_count(start)
      } else {
        current == start and every done in 0..at { not has_room(tree, start, done) }
      }

      current = put_one_back(tree, current, at) else continue
      has_changed = true
    }

    if not has_changed { return current }
  }
}

// Fixed apples grow heavier as others are pulled, so whether their limb can bear them may depend on
// which others go. This wanders among nearby crops until it meets one that the tree can bear, or
// else returns the nearest. A step may add to the overload, by a slack that shrinks to nothing.
fn least_overloaded(tree: Tree) -> Crop {
  claim is_crop_of(tree, result)

  var current = Crop.fullest(tree), current_excess = limbs.excess(tree, current)
  open = open_branches(tree)
  if open.is_empty() { return current }

  var best = current, best_excess = current_excess, rng = random.new(0)
  apple_weight = current.loads[0].units / current.branches.sum(branch => branch.kept)
  for left in reverse 0..max_trials {
    candidate = change_a_few(tree, current, open, edit rng)
    if limbs.can_bear(tree, candidate) { return candidate }

    excess = limbs.excess(tree, candidate)
    if excess < best_excess {
      best = candidate
      best_excess = excess
    }

    if excess <= current_excess + apple_weight / overload_share * left / max_trials {
      current = candidate
      current_excess = excess
    }
  }

  best
}

// Whether a branch could keep one more apple, within the cluster maximum and every limb's limit.
spec fn has_room(tree: Tree, current: Crop, at: Size) -> Bool {
  kept = current.branches[at].kept
  tree.branches[at].keep is none
    and kept < crop.capacity(tree, at)
    and is_borne(tree, current.keeping(tree, at, kept + 1))
}

spec fn pulled_count(current: Crop) -> Int { current.branches.sum(branch => branch.pulled) }

// Returns the crop with one more apple on a branch, or none if there's no room for it.
fn put_one_back(tree: Tree, current: Crop, at: Size) -> Crop? {
  proved require is_crop_of(tree, current) and at < tree.branches.size
  claim (result is not none) == has_room(tree, current, at)
  claim if result is some(next) {
    is_borne(tree, next) and 0 <= pulled_count(next) < pulled_count(current)
  }

  kept = current.branches[at].kept
  if tree.is_fixed(at) or kept >= crop.capacity(tree, at) { return none }
  fuller = current.keeping(tree, at, kept + 1)
  if limbs.can_bear(tree, fuller) { fuller } else { none }
}

// `least` is the lightly thinned crop, which the report compares with `best`.
pub data Plan { best: Crop, least: Crop }

// Fails if it finds no way for the limbs to bear the fixed counts.
pub fn choose(tree: Tree) -> Plan {
  claim terminates
  claim succeeds == (least_thinned(tree) returns _ or two_counts.best(tree) is not none)
  claim if least_thinned(tree) returns _ { succeeds and result.least == least_thinned(tree) }

  // It only fails for a limb with fixed apples, so never for a tree that has none.
  claim if fails limbs.Overloaded { limb } { limbs.carries_fixed_apples(tree, limb) }

  // If any limbs are too weak for their fixed apples, a refusal names the last of them.
  claim if fails limbs.Overloaded { limb } {
    every other in 0..tree.branches.size {
      if limbs.is_too_weak(tree, other) { other <= limb and limbs.is_too_weak(tree, limb) }
    }
  }

  claim if succeeds {
    is_borne(tree, result.best) and crop.has_fixed_counts(tree, result.best.branches)
  }

  claim if succeeds {
    is_borne(tree, result.least)
      and crop.has_fixed_counts(tree, result.least.branches)
      and every at in 0..tree.branches.size { not has_room(tree, result.least, at) }
  }

  claim if succeeds { worth_of(tree, result.best) >= worth_of(tree, result.least) }

  // No apple is pulled beyond what the limits demand, unless the crop is then worth more.
  claim if succeeds {
    worth_of(tree, result.best) > worth_of(tree, result.least) or result.best == result.least
  }

  // No other count on any one branch that isn't fixed would be worth more, if the tree could bear
  // it.
  claim if succeeds {
    every at, branch in tree.branches {
      branch.keep is not none or has_best_count(tree, result.best, at)
    }
  }

  rival = two_counts.best(tree)
  least = least_thinned(tree) catch e {
    borne = rival else fail limbs.Overloaded { limb: limbs.last_too_weak(tree) else e.limb }
    return plan_around(tree, borne)
  }

  best = settle(tree, best_of_all_starts(tree, least))
  if rival is some(other) and other.worth(tree) > best.worth(tree) {
    Plan { best: settle(tree, other), least }
  } else {
    Plan { best, least }
  }
}

// Plans a tree whose limits are so tight that small changes found no crop that it could bear. The
// full search by small changes would be very slow there, so this makes one short one.
fn plan_around(tree: Tree, borne: Crop) -> Plan {
  proved require is_borne(tree, borne)

  least = refill(tree, borne)
  start = if borne.worth(tree) > least.worth(tree) { borne } else { least }
  var rng = random.new(0)
  nearby = rearrange(tree, start, :smallest_first, max_trials / crowded_share, edit rng)
  Plan { best: settle(tree, nearby), least }
}

// Gives each branch its best count in turn, until none changes.
fn settle(tree: Tree, take unsettled: Crop) -> Crop {
  proved require is_borne(tree, unsettled)
  claim terminates
  claim is_borne(tree, result)
  claim worth_of(tree, result) > worth_of(tree, old unsettled) or result == old unsettled
  claim every at, branch in tree.branches {
    branch.keep is not none or has_best_count(tree, result, at)
  }

  var best = unsettled
  loop {
    decreases i128.max_value() - worth_of(tree, best)

    before = best.worth(tree)
    spec start = best
    for at in 0..tree.branches.size {
      invariant is_borne(tree, best) and (worth_of(tree, best) > before or best == start)
      invariant if worth_of(tree, best) == before {
        every done in 0..at { tree.is_fixed(done) or has_best_count(tree, start, done) }
      }

      if not tree.is_fixed(at) { best = best_for_branch(tree, best, at) }
    }

    if best.worth(tree) == before { return best }
  }
}

spec fn has_best_count(tree: Tree, current: Crop, at: Size) -> Bool {
  every keep in 0..=crop.capacity(tree, at) {
    if is_borne(tree, current.keeping(tree, at, keep)) {
      worth_of(tree, current.keeping(tree, at, keep)) <= worth_of(tree, current)
    }
  }
}

// If larger fruit can fetch less, the best plan may crowd the crop onto a few branches to keep it
// small. No small change leads there from a crop of even sizes, so the search also starts from
// crowded crops, with more and more of the branches bare.
fn best_of_all_starts(tree: Tree, least: Crop) -> Crop {
  proved require is_borne(tree, least)
  claim is_borne(tree, result)
  claim worth_of(tree, result) > worth_of(tree, least) or result == least

  full = Crop.fullest(tree)
  trials = min(trials_per_apple * full.branches.sum(branch => branch.kept), max_trials)
  var rng = random.new(0)  // The seed is fixed, so that a tree always gets the same plan.
  var best = rearrange(tree, best_on_the_way_down(tree, least), :smallest_first, trials, edit rng)
  for round in 0..crowded_starts {
    var start = copy full
    for at in 0..tree.branches.size {
      if rng.below(crowded_starts) < round and not tree.is_fixed(at) {
        start = start.keeping(tree, at, 0)
      }
    }

    start = limbs.lighten(tree, start, :largest_first) catch _ { continue }
    candidate = rearrange(tree, start, :largest_first, trials / crowded_share, edit rng)
    if candidate.worth(tree) > best.worth(tree) { best = candidate }
  }

  best
}

// Prices jump from grade to grade, so a crop's value can stay flat or dip before it rises again.
// So this pulls the smallest apple until only fixed ones are left, or they grow too heavy for a
// limb, and returns the best crop on the way.
fn best_on_the_way_down(tree: Tree, least: Crop) -> Crop {
  proved require is_borne(tree, least)
  claim is_borne(tree, result)
  claim worth_of(tree, result) > worth_of(tree, least) or result == least

  var current = copy least, best = current, best_worth = current.worth(tree)
  while limbs.pull_one(tree, current, 0, :smallest_first) is some(next) {
    decreases crop.apple_count(current)
    invariant best_worth == worth_of(tree, best)

    current = limbs.lighten(tree, next) catch _ { break }
    worth = current.worth(tree)
    if worth > best_worth {
      best = current
      best_worth = worth
    }
  }

  best
}

// Under a limb's limit, a better plan often needs several branches to change at once. So this
// wanders among nearby plans, and may fall behind the best so far by a slack that shrinks from one
// apple's worth to nothing.
fn rearrange(tree: Tree, start: Crop, order: Order, trials: Int, edit rng: random.Rng) -> Crop {
  proved require is_borne(tree, start)
  claim is_borne(tree, result)
  claim worth_of(tree, result) > worth_of(tree, start) or result == start

  open = open_branches(tree)
  if open.size < 2 { return start }

  var current = copy start, best = copy start, best_worth = start.worth(tree)
  apple_worth = best_worth / max(start.branches.sum(branch => branch.kept), 1)
  for left in reverse 0..trials {
    invariant best_worth == worth_of(tree, best)

    changed = change_a_few(tree, current, open, edit rng)
    candidate = limbs.lighten(tree, changed, order) catch _ { continue }
    worth = candidate.worth(tree)
    if worth > best_worth {
      best = candidate
      best_worth = worth
    }

    if worth >= best_worth - apple_worth * left / trials { current = candidate }
  }

  best
}

// Returns the branches whose counts the search may change.
fn open_branches(tree: Tree) -> List<Size> {
  claim every at in result { at < tree.branches.size and not tree.is_fixed(at) }

  var open = List<Size>()
  for at in 0..tree.branches.size {
    if crop.capacity(tree, at) > 0 and not tree.is_fixed(at) { open.push(at) }
  }

  open
}

// Returns a nearby crop, with new counts on up to three of the `open` branches.
fn change_a_few(tree: Tree, current: Crop, open: [Size], edit rng: random.Rng) -> Crop {
  proved require is_crop_of(tree, current)
  proved require every at in open { at < tree.branches.size and not tree.is_fixed(at) }
  claim is_crop_of(tree, result)

  var changed = copy current
  for _ in 0..rng.between(1, 3) {
    at = open[rng.below(open.size)]
    kept = changed.branches[at].kept
    most = crop.capacity(tree, at)

    // A jump to any count is rare, since it can take that many pulls to lighten the tree again.
    reach = if rng.below(most) == 0 { most } else { rng.between(1, usual_reach) }
    keep = rng.between(max(kept - reach, 0), min(kept + reach, most))
    if keep != kept { changed = changed.keeping(tree, at, keep) }
  }

  changed
}

// Tries every count on one branch, and lightens whichever limbs that overloads. The fullest goes
// first, so that a tie goes to the count that's less work.
fn best_for_branch(tree: Tree, start: Crop, at: Size) -> Crop {
  proved require is_borne(tree, start) and at < tree.branches.size and not tree.is_fixed(at)
  claim is_borne(tree, result)
  claim worth_of(tree, result) > worth_of(tree, start) or result == start
  claim every keep in 0..=crop.capacity(tree, at) {
    if is_borne(tree, start.keeping(tree, at, keep)) {
      worth_of(tree, start.keeping(tree, at, keep)) <= worth_of(tree, result)
    }
  }

  var best = copy start, best_worth = start.worth(tree)
  for keep in reverse 0..crop.capacity(tree, at) + 1 {
    invariant best_worth == worth_of(tree, best)

    changed = start.keeping(tree, at, keep)

    // Putting apples back only to pull them again would take time in the square of their number.
    if keep > start.branches[at].kept and not limbs.can_bear(tree, changed) { continue }

    candidate = limbs.lighten(tree, changed) catch _ { continue }
    worth = candidate.worth(tree)
    if worth > best_worth {
      best = candidate
      best_worth = worth
    }
  }

  best
}
