import ./examples { like_plain }
import ./generated
import ./grades { Grade }
import ./orchard { fixed, limit_above, position_of }
import ./scaffolds { laterals, scaffold, strong_trunk, tip }
import ./tree { FixedCount }

test "a tree with no keep isn't searched" (seed: u32) {
  expect best(Tree(generated.varied(seed))) is none
}

test "a scaffold's own clusters may go with its laterals or with the rest" {
  west = [scaffold("west", 20.0, 100, clusters: 5)] + laterals("west", 2, 0.1, 5) + [tip(1)]
  east = [scaffold("east", 20.0, 100)] + laterals("east", 1, 0.1, 5)
  expect groups(Tree(like_plain("Own fruit", [strong_trunk()] + west + east))) == [
    [false, true, true, true, false, false, true],
    [false, true, true, true, false, false, false],
    [false, false, true, true, false, false, false],
  ]
}

test "a keep of 0 makes the same groups as any other" {
  west = [scaffold("west", 20.0, 100, clusters: 5)] + laterals("west", 2, 0.1, 5)
  east = [scaffold("east", 20.0, 100, clusters: 5)]
  stripped = like_plain("Stripped", [strong_trunk()] + west + east + [fixed(tip(1), 0)])
  expect groups(Tree(stripped))
    == groups(Tree(like_plain("Kept", [strong_trunk()] + west + east + [tip(1)])))
}

test "of a million pairs of counts, the few that pay are found" {
  sides = ["west", "east"].flat_map(side => {
    [scaffold(side, 40.0, 100)] + laterals(side, 1, 8.0, 500, max_load_kg: 100)
  })

  var described = like_plain("Long laterals", [strong_trunk()] + sides + [tip(10)])
  rest = FixedCount(each(7, 213, 389))
  known = Crop.fullest(Tree(scaffolds.with_all_fixed(described, 1_000, rest)))

  // One more apple on the east side would be undersized, and thinning far overloads the tip.
  from_grams = known.branches[position_of(described, "east 1")].clusters[0].apple
  described.grades = [Grade { name: "only", from_grams, price_per_tray: 30 }]
  at = position_of(described, "tip")
  described.branches[at].max_load_kg = limit_above(known.loads[at], 1)
  sample = Tree(described)
  expect best(sample) is some(found) and found.worth(sample) >= known.worth(sample) > 0
}
