// Keeps each limb's heavy load within the weight that it can bear.
part proofs/bare

import ./crop { Crop, apple_count, is_crop_of }
import ./grades { Grams }
import ./heavy
import ./tree { Tree }

// Both weights have three decimal places, so a load's units are milligrams and a limit's are grams.
pub spec fn is_borne(tree: Tree, crop: Crop) -> Bool {
  is_crop_of(tree, crop) and every limb, load in crop.loads {
    heavy.is_within(
      load.units,
      heavy.squared_margin(tree, crop.branches, limb),
      tree.branches[limb].max_load_kg.units * 1_000,
    )
  }
}

// No limb breaks: all the apples on it and beyond it, weighed together, are within its limit.
// They leave room for the margin, too.
pub proof fn no_limb_breaks(tree: Tree, borne: Crop, limb: Size) {
  require is_borne(tree, borne), limb < tree.branches.size
  claim crop.fruit_on(tree.parents, borne.branches, limb)
    <= tree.branches[limb].max_load_kg.units * 1_000
  claim heavy.is_within(
    crop.fruit_on(tree.parents, borne.branches, limb),
    heavy.squared_margin(tree, borne.branches, limb),
    tree.branches[limb].max_load_kg.units * 1_000,
  )

  crop.load_is_all_fruit(tree, borne.branches, borne.loads, limb)
}

// Nor is the heavy load that the report shows ever over the limit.
pub proof fn no_heavy_load_is_over(tree: Tree, borne: Crop, limb: Size, milligrams: Int) {
  require is_borne(tree, borne), heavy.is_heavy_load(tree, borne, limb, milligrams)
  claim milligrams <= tree.branches[limb].max_load_kg.units * 1_000
}

// Whether a limb, or a branch beyond it, has a `keep` above 0.
pub spec fn carries_fixed_apples(tree: Tree, limb: Int) -> Bool {
  any at, branch in tree.branches {
    crop.is_on(tree.parents, at, limb) and branch.keep is some(keep) and keep > 0
  }
}

// Whether a limb is over its limit even when it carries only fixed apples, and the rest of the tree
// keeps all that it may.
pub spec fn is_too_weak(tree: Tree, limb: Size) -> Bool {
  relieved = relieve(tree, limb)
  not heavy.is_within(
    relieved.loads[limb].units,
    heavy.squared_margin(tree, relieved.branches, limb),
    tree.branches[limb].max_load_kg.units * 1_000,
  )
}

spec fn has_only_fixed_apples(tree: Tree, current: Crop, limb: Int) -> Bool {
  every at, own in current.branches {
    not crop.is_on(tree.parents, at, limb) or tree.is_fixed(at) or crop.is_bare(own)
  }
}

// Which branch loses an apple next. Pulling the smallest evens out the sizes, and pulling the
// largest crowds the crop onto a few branches, where it stays small.
pub type Order = smallest_first | largest_first

// A limb that's over its limit, with no apples left on it or beyond it but the fixed ones.
pub data Overloaded { limb: Size }

// Pulls apples off overloaded limbs until none is overloaded. Each one that's pulled makes the rest
// heavier, all over the tree, so every limb is weighed again each time.
pub fn lighten(tree: Tree, take start: Crop, order: Order = :smallest_first) -> Crop {
  proved require is_crop_of(tree, start)
  claim terminates
  claim if succeeds {
    is_borne(tree, result) and apple_count(result) <= apple_count(old start)
  }

  claim if fails Overloaded { limb } { carries_fixed_apples(tree, limb) }

  // A crop that the tree can bear is left alone.
  claim if is_borne(tree, old start) { succeeds and result == old start }

  var current = start
  while outermost_overloaded(tree, current) is some(limb) {
    decreases apple_count(current)

    current = pull_one(tree, current, limb, order) else {
      proof bare_limb_has_no_load(tree, current, limb)
      fail Overloaded { limb }
    }
  }

  current
}

pub fn can_bear(tree: Tree, current: Crop) -> Bool {
  proved require is_crop_of(tree, current)
  claim result == is_borne(tree, current)

  outermost_overloaded(tree, current) is none
}

// Returns the milligrams by which the heavy loads are over their limits, all told.
pub fn excess(tree: Tree, current: Crop) -> Int {
  proved require is_crop_of(tree, current)

  var total = 0
  for limb, load in heavy.loads(tree, current) {
    total += max((load - tree.branches[limb].max_load()).units, 0)
  }

  total
}

// Outer limbs go first, since lightening one also lightens those that carry it.
pub fn outermost_overloaded(tree: Tree, current: Crop) -> Size? {
  proved require is_crop_of(tree, current)
  claim (result is none) == is_borne(tree, current)

  // With no spread, a heavy load is just the load. The search weighs every crop that it tries, so
  // it's worth skipping the margins then.
  if tree.growth.size_spread == 0 {
    for limb, load in reverse current.loads {
      if load > tree.branches[limb].max_load() { return limb }
    }
  } else {
    squared_margins = heavy.squared_margins(tree, current.branches)
    for limb, load in reverse current.loads {
      if is_over(tree, limb, load, squared_margins[limb]) { return limb }
    }
  }

  none
}

fn is_over(tree: Tree, limb: Size, load: Grams, squared_margin: i128) -> Bool {
  room = tree.branches[limb].max_load() - load
  if room < 0 { return true }

  micrograms = i128(room.units * 1_000)
  squared_margin > micrograms * micrograms
}

// Returns the last limb that's too weak for its fixed apples. That's only good for explaining a
// refusal: with a spread, more apples on a limb can make its heavy load less.
pub fn last_too_weak(tree: Tree) -> Size? {
  claim if result is some(limb) {
    limb < tree.branches.size and is_too_weak(tree, limb) and carries_fixed_apples(tree, limb)
  }

  claim every other in 0..tree.branches.size {
    if is_too_weak(tree, other) { result is some(limb) and other <= limb }
  }

  for limb in reverse 0..tree.branches.size {
    relieved = relieve(tree, limb)
    squared_margin = heavy.squared_margins(tree, relieved.branches)[limb]
    if is_over(tree, limb, relieved.loads[limb], squared_margin) {
      proof bare_limb_has_no_load(tree, relieved, limb)
      return limb
    }
  }

  none
}

// Returns the crop with only fixed apples on a limb and beyond it, and the most everywhere else.
fn relieve(tree: Tree, limb: Size) -> Crop {
  claim is_crop_of(tree, result)
  claim every at, own in result.branches {
    tree.is_fixed(at)
      or own.kept == if crop.is_on(tree.parents, at, limb) { 0 } else { crop.capacity(tree, at) }
  }

  is_on_limb = branches_on(tree, limb)
  counts = List.filled_by(is_on_limb.size, at => {
    if is_on_limb[at] { 0 } else { crop.capacity(tree, at) }
  })

  Crop.up_to(tree, counts)
}

// Returns, for each branch, whether it's this limb or beyond it.
pub fn branches_on(tree: Tree, limb: Size) -> List<Bool> {
  claim result.size == tree.branches.size
  claim every at, is_on_limb in result { is_on_limb == crop.is_on(tree.parents, at, limb) }

  var is_on_limb = List.filled(tree.branches.size, false)
  for at in limb..tree.branches.size { is_on_limb[at] = at == limb or is_on_limb[tree.parents[at]] }

  is_on_limb
}

// Returns the crop with one apple fewer on a limb or on what grows from it, or none if it has only
// fixed ones. Limb 0 is the whole tree. Each branch offers its smallest apple, and `order` picks
// one.
pub fn pull_one(tree: Tree, current: Crop, limb: Size, order: Order) -> Crop? {
  proved require is_crop_of(tree, current)
  claim if result is some(next) {
    is_crop_of(tree, next) and 0 <= apple_count(next) == apple_count(current) - 1
  }

  claim if result is none { has_only_fixed_apples(tree, current, limb) }

  is_on_limb = branches_on(tree, limb)
  var chosen: (Grams, Size)? = none
  for at in limb..tree.branches.size {
    invariant if chosen is none {
      every done in 0..min(at, is_on_limb.size) {
        not is_on_limb[done] or tree.is_fixed(done) or crop.is_bare(current.branches[done])
      }
    }

    if not is_on_limb[at] or tree.is_fixed(at) { continue }
    apple = current.branches[at].smallest_apple() else continue
    if chosen is some((other, _)) and not goes_before(order, apple, other) { continue }
    chosen = (apple, at)
  }

  (_, at) = try chosen
  current.keeping(tree, at, current.branches[at].kept - 1)
}

fn goes_before(order: Order, apple: Grams, other: Grams) -> Bool {
  match order {
    :smallest_first => apple < other
    :largest_first => apple > other
  }
}
