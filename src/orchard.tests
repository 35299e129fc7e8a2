// The parts that tests build small trees from by hand. generated.tests draws trees from a seed.
import ./grades { Grade, Grams }
import ./sizes { SizeSpread }
import ./tree { Branch, ClusterSize, Description, FixedCount, Growth, Kilograms, Load }

pub fn branch(
  name: Str,
  grows_from: Str?,
  leaf_m2: F64,
  clusters: [ClusterSize],
  max_load_kg: Load = 1_000,
  diameter_mm: F64 = 20.0,
) -> Branch {
  Branch { name, grows_from, length_m: 1.0, diameter_mm, leaf_m2, max_load_kg, clusters }
}

pub fn bare_trunk(max_load_kg: Load) -> Branch {
  branch("trunk", none, 0.0, [], max_load_kg, diameter_mm: 50.0)
}

pub fn fixed(free: Branch, keep: FixedCount) -> Branch { Branch { ..free, keep } }

// Puts a branch on wood so thin that next to no sugar passes, so its apples have only its own
// leaves.
pub fn cut_off(joined: Branch) -> Branch { Branch { ..joined, diameter_mm: 0.001 } }

pub fn describe(branches: [Branch]) -> Description {
  Description {
    name: "Test",
    max_per_cluster: 2,
    growth: Growth {
      days_to_harvest: 100,
      fruitlet_grams: 10,
      full_size_grams: 260,
      leaf_sugar_grams_per_m2_day: 6.0,
    },
    grades: [
      Grade { name: "small", from_grams: 120, price_per_tray: 18 },
      Grade { name: "medium", from_grams: 155, price_per_tray: 27 },
      Grade { name: "large", from_grams: 190, price_per_tray: 36 },
    ],
    branches,
  }
}

pub fn with_spread(described: Description, size_spread: SizeSpread) -> Description {
  Description { ..described, growth: Growth { ..described.growth, size_spread } }
}

pub fn position_of(described: Description, name: Str) -> Size {
  described.branches.find_where(own => own.name == name) else panic("the tree has that branch")
}

// Returns the limit that a load meets by `spare_grams`, once it's rounded down to a gram.
pub fn limit_above(load: Grams, spare_grams: Int) -> Load {
  Kilograms.units(load.units / 1_000 + spare_grams)
}
