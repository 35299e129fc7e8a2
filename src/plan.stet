// Chooses which apples to remove, by taking the better of what the two searches find.
import ./crop { Crop, worth_of }
import ./lightly_thinned
import ./limbs { is_borne }
import ./small_changes
import ./tree { Tree }
import ./two_counts

// `least` is the lightly thinned crop, which the report compares with `best`.
pub data Plan { best: Crop, least: Crop }

// Fails if it finds no way for the limbs to bear the fixed counts.
pub fn choose(tree: Tree) -> Plan {
  claim terminates
  claim succeeds == (lightly_thinned.find(tree, two_counts.best(tree)) returns _)
  claim if succeeds {
    result.least == lightly_thinned.find(tree, two_counts.best(tree)).least
  }

  // It only fails for a limb with fixed apples, so never for a tree that has none.
  claim if fails limbs.Overloaded { limb } { limbs.carries_fixed_apples(tree, limb) }

  // If any limbs are too weak for their fixed apples, a refusal names the last of them.
  claim if fails limbs.Overloaded { limb } {
    every other in 0..tree.branches.size {
      if limbs.is_too_weak(tree, other) { other <= limb and limbs.is_too_weak(tree, limb) }
    }
  }

  claim if succeeds {
    is_borne(tree, result.best) and crop.has_fixed_counts(tree, result.best.branches)
  }

  claim if succeeds {
    is_borne(tree, result.least)
      and crop.has_fixed_counts(tree, result.least.branches)
      and lightly_thinned.is_full(tree, result.least)
  }

  // No apple is pulled beyond what the limits demand, unless the crop is then worth more.
  claim if succeeds {
    worth_of(tree, result.best) > worth_of(tree, result.least) or result.best == result.least
  }

  // No other count on any one branch that isn't fixed would be worth more, if the tree could bear
  // it.
  claim if succeeds { small_changes.is_settled(tree, result.best) }

  rival = two_counts.best(tree)
  found = lightly_thinned.find(tree, fallback: rival) catch e {
    fail limbs.Overloaded { limb: limbs.last_too_weak(tree) else e.limb }
  }

  best = if found.is_from_fallback {
    // The limits are so tight that the full search by small changes would be very slow.
    small_changes.search_briefly(tree, better_rival(tree, rival, found.least) else found.least)
  } else {
    searched = small_changes.search(tree, found.least)
    if better_rival(tree, rival, searched) is some(better) {
      small_changes.settle(tree, better)
    } else {
      searched
    }
  }

  Plan { best, least: found.least }
}

// Returns the rival, if there's one that's worth more than `other`.
fn better_rival(tree: Tree, rival: Crop?, other: Crop) -> Crop? {
  if rival is some(found) and found.worth(tree) > other.worth(tree) { found } else { none }
}
