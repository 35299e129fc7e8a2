import ./audit
import ./generated { any_thinning, varied }
import ./orchard { branch, cut_off, describe, with_spread }
import ./sizes { SizeSpread }
import ./tree { Branch, Description }

fn unthinned(branches: [Branch]) -> Text {
  tree = Tree(describe(branches))
  full = Crop.fullest(tree)
  write(tree, full, full)
}

// With sugar to spare, the 2 singles are 259.999 g and the 8 doubles are 241.48 g, which is 2.452
// kg at $2 a kilogram. The shaded branch's wood is too thin to feed it.
test "a report that was worked out by hand" {
  starved = cut_off(branch("shaded", "trunk", 0.0, [3], 0.5))
  expect unthinned([branch("trunk", none, 10_000.0, [1, 1, 5, 2, 2, 4], 9), starved]) == """
    Thinning plan: Test

    Branch      Apples  Keep  Pull  What to do
    trunk           15    10     5  Thin every cluster to 2. This does not cover its side branches.
    shaded           3     2     1  Thin every cluster to 2.
    Whole tree      18    12     6

    Expected at harvest

    Branch    Size (g)  Grade       Load (kg)  Limit (kg)
    trunk   241 to 259  large            2.47        9.00
    shaded          10  undersized       0.02        0.50

    Grade       Apples  Weight (kg)  Trays  Value
    large           10         2.45   0.14  $4.90
    medium           0         0.00   0.00  $0.00
    small            0         0.00   0.00  $0.00
    undersized       2         0.02   0.00  $0.00
    Whole tree      12         2.47   0.14  $4.90

    Thinned only to the cluster maximum and the limbs' limits, it would be worth $4.90.

    """
}

test "undersized fruit fills no trays, and a worthless crop is pointed out" {
  text = unthinned([branch("trunk", none, 0.0, List.filled(100, 2))])
  expect text.contains("Whole tree     200         2.00   0.00  $0.00\n")
  expect text.ends_with("No thinning was found that makes this crop worth anything.\n")
}

test "every cell follows from the description and the printed words" (
  seed: u32,
  thinning_seed: u32,
) {
  tree = Tree(varied(seed))
  thinned = any_thinning(tree, thinning_seed)
  full = Crop.fullest(tree)
  text = write(tree, thinned, full)
  _ = audit.check(varied(seed), text)

  // The last line has the value that the other crop's own report would.
  other = audit.check(varied(seed), write(tree, full, full))
  expect text.ends_with(
    if thinned.worth(tree) == 0 { "worth anything.\n" } else { "would be worth {other.value}.\n" }
  )
}

test "the block's cells follow too, and the rest of the report is as it was" (
  seed: u32,
  trees: tree.TreeCount,
) {
  described = Description { ..varied(seed), trees }
  (one, many) = (Tree(varied(seed)), Tree(described))
  text = write(many, any_thinning(many, seed), Crop.fullest(many))
  _ = audit.check(described, text)
  expect text.starts_with(write(one, any_thinning(one, seed), Crop.fullest(one)) + "\nTrees in")
}

test "every cell follows with a spread of sizes too" (
  seed: u32,
  spread: SizeSpread,
  trees: tree.TreeCount?,
) {
  described = Description { ..with_spread(varied(seed), spread), trees }
  sample = Tree(described)
  thinned = any_thinning(sample, seed)
  full = Crop.fullest(sample)
  text = write(sample, thinned, full)
  _ = audit.check(described, text)

  other = audit.check(described, write(sample, full, full))
  expect text.contains(
    if thinned.worth(sample) == 0 { "worth anything.\n" } else { "would be worth {other.value}.\n" }
  )
}

// 1,000 apples of 10 kg fill 100,000 trays of 100 g.
test "a block may be worth more cents than fit in 64 bits" {
  var described = describe([branch("trunk", none, 0.0, [1_000], 10_000)])
  described.growth = tree.Growth {
    ..described.growth,
    fruitlet_grams: 10_000,
    full_size_grams: 10_000,
  }

  described.grades[2].price_per_tray = 999_999.99
  large = Tree(Description { ..described, max_per_cluster: 1_000, tray_kg: 0.1, trees: 1_000_000 })
  full = Crop.fullest(large)
  expect write(large, full, full).ends_with("Whole block  100000000000  $99999999000000000.00\n")
}

// The three maximums give "Pull off every apple.", "Thin every cluster to 1." and "Leave it as it
// is.", so with the first there are side branches that have apples and keep none.
test "on every tree of five branches, with any of them bare, the rows say where they stop" {
  parents = [0, 0, each(0..2), each(0..3), each(0..4)]
  max_per_cluster = each(0, 1, 2)
  for fruiting in 0..32 {
    branches = List.filled_by(5, at => {
      grows_from: Text? = if at == 0 { none } else { "b{parents[at]}" }
      branch("b{at}", grows_from, 0.0, List.filled((fruiting >> at) % 2, 2))
    })

    described = Description { ..describe(branches), max_per_cluster }
    tree = Tree(described)
    full = Crop.fullest(tree)
    _ = audit.check(described, write(tree, full, full))
  }
}
