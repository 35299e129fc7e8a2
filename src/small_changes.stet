// Searches for a more valuable crop by small changes to the branches' counts. It never changes a
// fixed one. Each use of chance has a fixed seed, so that a tree always gets the same plan.
import random
import ./crop { Crop, is_crop_of, worth_of }
import ./limbs { Order, is_borne }
import ./tree { Tree }

const trials_per_apple = 500
const max_trials = 20_000
const brief_trials = 4_000
const usual_reach = 6  // the most apples that a small change puts back or pulls
const crowded_starts = 6
const crowded_share = 5  // Each crowded start gets a fifth of the trials.

// Returns the best crop that's found from the lightly thinned one, and from some crowded ones.
pub fn search(tree: Tree, least: Crop) -> Crop {
  proved require is_borne(tree, least)
  claim improves_on(tree, result, least) and is_settled(tree, result)

  settle(tree, best_of_all_starts(tree, least))
}

// Returns the best crop that's found near `start`, in far fewer trials than `search` makes.
pub fn search_briefly(tree: Tree, start: Crop) -> Crop {
  proved require is_borne(tree, start)
  claim improves_on(tree, result, start) and is_settled(tree, result)

  var rng = random.new(0)
  settle(tree, rearrange(tree, start, :smallest_first, brief_trials, edit rng))
}

// Whether the tree can bear `found`, and it's either worth more than `start` or is that very crop.
spec fn improves_on(tree: Tree, found: Crop, start: Crop) -> Bool {
  is_borne(tree, found) and (worth_of(tree, found) > worth_of(tree, start) or found == start)
}

// No other count on any one branch that isn't fixed would be worth more, if the tree could bear it.
pub spec fn is_settled(tree: Tree, current: Crop) -> Bool {
  every at, branch in tree.branches { branch.keep is not none or has_best_count(tree, current, at) }
}

spec fn has_best_count(tree: Tree, current: Crop, at: Size) -> Bool {
  every keep in 0..=crop.capacity(tree, at) {
    if is_borne(tree, current.keeping(tree, at, keep)) {
      worth_of(tree, current.keeping(tree, at, keep)) <= worth_of(tree, current)
    }
  }
}

// Gives each branch its best count in turn, until none changes.
pub fn settle(tree: Tree, take unsettled: Crop) -> Crop {
  proved require is_borne(tree, unsettled)
  claim terminates
  claim improves_on(tree, result, old unsettled) and is_settled(tree, result)

  var best = unsettled
  loop {
    decreases i128.max_value() - worth_of(tree, best)

    before = best.worth(tree)
    spec start = best
    for at in 0..tree.branches.size {
      invariant is_borne(tree, best) and (worth_of(tree, best) > before or best == start)
      invariant if worth_of(tree, best) == before {
        every done in 0..at { tree.is_fixed(done) or has_best_count(tree, start, done) }
      }

      if not tree.is_fixed(at) { best = best_for_branch(tree, best, at) }
    }

    if best.worth(tree) == before { return best }
  }
}

// If larger fruit can fetch less, the best plan may crowd the crop onto a few branches to keep it
// small. No small change leads there from a crop of even sizes, so the search also starts from
// crowded crops, with more and more of the branches bare.
fn best_of_all_starts(tree: Tree, least: Crop) -> Crop {
  proved require is_borne(tree, least)
  claim improves_on(tree, result, least)

  full = Crop.fullest(tree)
  trials = min(trials_per_apple * full.branches.sum(branch => branch.kept), max_trials)
  var rng = random.new(0)
  var best = rearrange(tree, best_on_the_way_down(tree, least), :smallest_first, trials, edit rng)
  for round in 0..crowded_starts {
    var start = copy full
    for at in 0..tree.branches.size {
      // A branch is stripped with a chance of `round` in `crowded_starts`. So the first round
      // strips none, and the last strips most of them.
      is_stripped = rng.below(crowded_starts) < round
      if is_stripped and not tree.is_fixed(at) { start = start.keeping(tree, at, 0) }
    }

    start = limbs.lighten(tree, start, :largest_first) catch _ { continue }
    candidate = rearrange(tree, start, :largest_first, trials / crowded_share, edit rng)
    if candidate.worth(tree) > best.worth(tree) { best = candidate }
  }

  best
}

// Prices jump from grade to grade, so a crop's value can stay flat or dip before it rises again.
// So this pulls the smallest apple until only fixed ones are left, or they grow too heavy for a
// limb, and returns the best crop on the way.
fn best_on_the_way_down(tree: Tree, least: Crop) -> Crop {
  proved require is_borne(tree, least)
  claim improves_on(tree, result, least)

  var current = copy least, best = current, best_worth = current.worth(tree)
  while limbs.pull_one(tree, current, 0, :smallest_first) is some(next) {
    decreases crop.apple_count(current)
    invariant best_worth == worth_of(tree, best)

    current = limbs.lighten(tree, next) catch _ { break }
    worth = current.worth(tree)
    if worth > best_worth {
      best = current
      best_worth = worth
    }
  }

  best
}

// Under a limb's limit, a better plan often needs several branches to change at once. So this
// wanders among nearby plans, and may fall behind the best so far by a slack that shrinks from one
// apple's worth to nothing.
fn rearrange(tree: Tree, start: Crop, order: Order, trials: Int, edit rng: random.Rng) -> Crop {
  proved require is_borne(tree, start)
  claim improves_on(tree, result, start)

  open = open_branches(tree)
  if open.size < 2 { return start }

  var current = copy start, best = copy start, best_worth = start.worth(tree)
  apple_worth = best_worth / max(start.branches.sum(branch => branch.kept), 1)
  for left in reverse 0..trials {
    invariant best_worth == worth_of(tree, best)

    changed = change_a_few(tree, current, open, edit rng)
    candidate = limbs.lighten(tree, changed, order) catch _ { continue }
    worth = candidate.worth(tree)
    if worth > best_worth {
      best = candidate
      best_worth = worth
    }

    if worth >= best_worth - apple_worth * left / trials { current = candidate }
  }

  best
}

// Returns the branches whose counts the search may change.
pub fn open_branches(tree: Tree) -> List<Size> {
  claim every at in result { at < tree.branches.size and not tree.is_fixed(at) }

  var open = List<Size>()
  for at in 0..tree.branches.size {
    if crop.is_open(tree, at) { open.push(at) }
  }

  open
}

// Returns a nearby crop, with new counts on up to three of the `open` branches.
pub fn change_a_few(tree: Tree, current: Crop, open: [Size], edit rng: random.Rng) -> Crop {
  proved require is_crop_of(tree, current)
  proved require every at in open { at < tree.branches.size and not tree.is_fixed(at) }
  claim is_crop_of(tree, result)

  var changed = copy current
  for _ in 0..rng.between(1, 3) {
    at = open[rng.below(open.size)]
    kept = changed.branches[at].kept
    most = crop.capacity(tree, at)

    // A jump to any count is rare, since it can take that many pulls to lighten the tree again.
    reach = if rng.below(most) == 0 { most } else { rng.between(1, usual_reach) }
    keep = rng.between(max(kept - reach, 0), min(kept + reach, most))
    if keep != kept { changed = changed.keeping(tree, at, keep) }
  }

  changed
}

// Tries every count on one branch, and lightens whichever limbs that overloads. The fullest goes
// first, so that a tie goes to the count that's less work.
fn best_for_branch(tree: Tree, start: Crop, at: Size) -> Crop {
  proved require is_borne(tree, start) and at < tree.branches.size and not tree.is_fixed(at)
  claim improves_on(tree, result, start)
  claim every keep in 0..=crop.capacity(tree, at) {
    if is_borne(tree, start.keeping(tree, at, keep)) {
      worth_of(tree, start.keeping(tree, at, keep)) <= worth_of(tree, result)
    }
  }

  var best = copy start, best_worth = start.worth(tree)
  for keep in reverse 0..crop.capacity(tree, at) + 1 {
    invariant best_worth == worth_of(tree, best)

    changed = start.keeping(tree, at, keep)

    // Putting apples back only to pull them again would take time in the square of their number.
    if keep > start.branches[at].kept and not limbs.can_bear(tree, changed) { continue }

    candidate = limbs.lighten(tree, changed) catch _ { continue }
    worth = candidate.worth(tree)
    if worth > best_worth {
      best = candidate
      best_worth = worth
    }
  }

  best
}
