// The parts of heavily cropped trees, whose scaffolds have like laterals, with a fixed count on a
// weak tip.
import ./orchard { fixed, position_of }
import ./tree { Branch, ClusterSize, Description, FixedCount, Load }

pub fn strong_trunk() -> Branch {
  Branch { name: "trunk", length_m: 0.8, diameter_mm: 90.0, leaf_m2: 0.0, max_load_kg: 200 }
}

pub fn scaffold(
  name: Str,
  diameter_mm: F64,
  max_load_kg: Load,
  leaf_m2: F64 = 0.0,
  clusters: Size = 0,
) -> Branch {
  Branch {
    name,
    grows_from: "trunk",
    length_m: 1.2,
    diameter_mm,
    leaf_m2,
    max_load_kg,
    clusters: threes(clusters),
  }
}

pub fn laterals(
  side: Str,
  count: Size,
  leaf_m2: F64,
  clusters: Size,
  diameter_mm: F64 = 20.0,
  max_load_kg: Load = 20,
) -> List<Branch> {
  List.filled_by(count, at => Branch {
    name: "{side} {at + 1}",
    grows_from: side,
    length_m: 0.6,
    diameter_mm,
    leaf_m2,
    max_load_kg,
    clusters: threes(clusters),
  })
}

pub fn tip(max_load_kg: Load) -> Branch {
  Branch {
    name: "tip",
    grows_from: "west",
    length_m: 0.5,
    diameter_mm: 12.0,
    leaf_m2: 0.2,
    max_load_kg,
    clusters: threes(10),
    keep: 10,
  }
}

// Fixes the west laterals at one count, and all the other laterals at another.
pub fn with_all_fixed(
  take described: Description,
  west: FixedCount,
  rest: FixedCount,
) -> Description {
  for edit own in described.branches {
    if own.keep is none and not own.clusters.is_empty() {
      own = fixed(own, if own.grows_from == "west" { west } else { rest })
    }
  }

  described
}

fn threes(count: Size) -> List<ClusterSize> { List.filled(count, ClusterSize(3)) }

// Returns the most apples that the branch with this name may keep.
pub fn most_on(described: Description, name: Str) -> Int {
  lateral = described.branches[position_of(described, name)]
  lateral.clusters.sum(size => min(size, described.max_per_cluster))
}
