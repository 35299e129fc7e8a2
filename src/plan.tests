import ./exhaustive { best_of_all }
import ./generated { DrawnTree }
import ./grades { Grade, Grams }
import ./model
import ./orchard { branch, cut_off, describe, fixed, with_spread }
import ./sizes { SizeSpread }
import ./tree { Branch, Description }

fn kept(branches: [Branch]) -> List<Int> {
  choose(Tree(describe(branches))).best.branches.map(own => own.kept)
}

fn expect_close_to_two_counts(described: Description) {
  best = exhaustive.best_with_two_counts(described) else panic("it was drawn around such a plan")
  sample = Tree(described)
  expect choose(sample).best.worth(sample) * 100 >= best * 97
}

fn expect_close_to_best(count: Size, spread: SizeSpread) {
  var total_shortfall = 0.0
  for described in generated.small_trees(count) {
    sample = Tree(with_spread(described, spread))
    shortfall = 1.0 - F64(choose(sample).best.worth(sample)) / F64(best_of_all(sample))
    expect 0.0 <= shortfall < 0.03
    total_shortfall += shortfall
  }

  expect total_shortfall / F64(count) < 0.003
}

test "a light crop is only thinned to the grower's maximum" {
  expect kept([branch("trunk", none, 2.0, [5, 1, 3])]) == [5]
}

test "a tree whose apples are all undersized is thinned until they pay" {
  tree = Tree(describe([branch("trunk", none, 0.3, List.filled(20, 4))]))
  full = Crop.fullest(tree)
  expect full.worth(tree) == 0 and full.keeping(tree, 0, 39).worth(tree) == 0

  chosen = choose(tree).best
  expect chosen.worth(tree) > 0
  for keep in 0..=40 {
    expect full.keeping(tree, 0, keep).worth(tree) <= chosen.worth(tree)
  }
}

test "no work is asked for if no thinning would pay" {
  expect kept([branch("trunk", none, 0.0, [5, 1, 3])]) == [5]
}

test "small apples stay, if pulling one large one makes room for them all" {
  // The trunk's three apples weigh about 260 g each, and the starved ones 10 g.
  starved = cut_off(branch("starved", "trunk", 0.0, [2, 2, 2]))
  expect kept([branch("trunk", none, 9.0, [1, 1, 1], 0.7), starved]) == [2, 6]
}

test "a tree may have no fruit, or be allowed none" {
  expect kept([branch("trunk", none, 1.0, [])]) == [0]
  young = Description { ..describe([branch("trunk", none, 1.0, [5, 3])]), max_per_cluster: 0 }
  expect choose(Tree(young)).best.branches[0].pulled == 8
}

test "a weak tree's crop is crowded onto one branch, if that saves it from being oversized" {
  usual = describe([
    branch("trunk", none, 0.0, [], 10),
    branch("north", "trunk", 3.0, List.filled(30, 1)),
    branch("south", "trunk", 3.0, List.filled(30, 1)),
    branch("shaded", "trunk", 0.0, List.filled(30, 2)),
  ])
  oversized = Grade { name: "oversized", from_grams: 200, price_per_tray: 9 }
  tree = Tree(Description { ..usual, grades: usual.grades + [oversized] })

  crowded = Crop.fullest(tree).keeping(tree, 1, 0).keeping(tree, 2, 0)
  expect limbs.can_bear(tree, crowded)
  expect choose(tree).best.worth(tree) >= crowded.worth(tree)
}

// The owner wants the even spread, even where it costs money (NOTES.md).
test "the spread stays even, on a tree where pulling a single from beside doubles would pay" {
  described = describe([
    branch("trunk", none, 0.67, [1, 1, 1, 1, 1, 1]),
    branch("side", "trunk", 0.0, [2, 2, 2]),
  ])
  tree = Tree(described)
  chosen = choose(tree).best
  expect chosen.branches[1].clusters.map(cluster => Int(cluster.kept)) == [2, 2, 1]
  expect chosen.branches[0].kept == 6 and chosen.worth(tree) == best_of_all(tree)

  grams = model.apple_grams(described, [[1, 1, 1, 1, 1, 1], [2, 2, 0]])
  worth =
    grams.map(own => tree.grades.worth(Grams.from_float(own[0], :half_up) else panic("finite")))
  expect 6 * worth[0] + 4 * worth[1] > chosen.worth(tree)
}

test "any tree gets a plan, which is never above the best of all" (drawn: DrawnTree) {
  tree = DrawnTree { ..drawn, others: [drawn.others[0], drawn.others[1], none, none, none] }.tree()
  expect choose(tree).best.worth(tree) <= best_of_all(tree)
}

test "with a spread, apples that all average undersized are thinned for the share that pays" {
  var described = describe([branch("trunk", none, 0.3, List.filled(20, 4))])
  described.growth.full_size_grams = 115
  tree = Tree(with_spread(described, 0.2))
  chosen = choose(tree).best
  expect chosen.worth(tree) > lightly_thinned.find(tree).least.worth(tree)
  expect chosen.worth(tree) == best_of_all(tree)
}

test "the number of trees never changes the plan" (
  seed: u32,
  trees: tree.TreeCount,
  spread: SizeSpread,
) {
  one = with_spread(generated.varied(seed), spread)
  expect choose(Tree(Description { ..one, trees })).best == choose(Tree(one)).best
}

test "a branch keeps its fixed count, and the rest is planned around it" {
  keep = each(0, 1, 7, 12)
  tree = Tree(describe([
    branch("trunk", none, 0.3, List.filled(8, 3)),
    fixed(branch("leader", "trunk", 0.3, List.filled(6, 4)), keep),
    branch("side", "trunk", 0.2, List.filled(5, 2)),
  ]))
  expect lightly_thinned.find(tree).least.branches.map(own => own.kept) == [16, keep, 10]
  expect choose(tree).best.branches[1].kept == keep
  expect choose(tree).best.worth(tree) == best_of_all(tree)
}

test "a branch is left crowded, if thinning it would make fixed apples too heavy for their limb" {
  trunk = branch("trunk", none, 0.6, List.filled(20, 2))
  strong = fixed(branch("side", "trunk", 0.0, [1, 1, 1]), 3)
  tree = Tree(describe([trunk, Branch { ..strong, max_load_kg: 0.45 }]))
  chosen = choose(tree).best
  expect chosen.branches[0].kept > kept([trunk, strong])[0] and chosen.loads[1] <= 450
  expect chosen.worth(tree) == best_of_all(tree) > 0
}

test "larger apples are pulled, if pulling the smallest would overload a limb with fixed ones" {
  // The near branch's apples are the smallest, and they're all that holds the weak tip's back.
  tree = Tree(describe([
    branch("trunk", none, 0.0, [], 2.5),
    cut_off(branch("near", "trunk", 0.2, List.filled(8, 1))),
    fixed(branch("tip", "near", 0.0, [1, 1], 0.18), 2),
    branch("far", "trunk", 3.0, List.filled(10, 1)),
  ]))
  expect limbs.lighten(tree, Crop.fullest(tree)) fails limbs.Overloaded { limb: 2 }
  expect lightly_thinned.find(tree).least.branches.map(own => own.kept) == [0, 8, 2, 6]
  expect choose(tree).best.worth(tree) == best_of_all(tree)
}

// The search doesn't promise to find a crop that can be borne, so this holds it to what it does
// today.
test "on 2,000 small trees that can barely bear their fixed counts, none is refused" {
  set_time_limit(120s)
  for seed in u32(0)..2_000 {
    expect lightly_thinned.find(generated.barely_borne(seed)) succeeds
  }
}

test "on 60 of those, the plans come close to the best that have the fixed counts" {
  set_time_limit(120s)
  tree = generated.barely_borne(u32(each(0..60)))
  (worth, best) = (choose(tree).best.worth(tree), best_of_all(tree))
  expect best * 97 <= worth * 100 <= best * 100
}

test "on 40 heavy crops with a weak tip, no plan is far behind the best that has two counts" {
  set_time_limit(120s)
  expect_close_to_two_counts(generated.with_weak_tip(each(0..40)))
}

test "on 30 that a plan with two counts can only just bear, none is refused or far behind" {
  set_time_limit(120s)
  expect_close_to_two_counts(generated.with_weak_tip_and_trunk(each(0..30)))
}

// The search doesn't promise the very best plan, so this holds it to what it reaches today.
test "on 100 small trees, the plans come close to the best of all" {
  set_time_limit(120s)
  expect_close_to_best(100, 0)
}

test "on 30 small trees with a spread of sizes, they come as close" {
  set_time_limit(120s)
  expect_close_to_best(30, 0.15)
}

// These trees are too large to search in full, so each is built around a plan that's known.
test "on 40 trees whose prices rise and fall, no plan is far behind a known one" {
  set_time_limit(120s)
  seed = each(0..40)
  (sample, known) = generated.with_known_plan(seed)
  expect limbs.can_bear(sample, known)
  expect choose(sample).best.worth(sample) * 100 >= known.worth(sample) * 97
}
