// Small trees for the other tests.
import ./grades { Grade }
import ./tree { Branch, ClusterSize, Description, Growth, Load, Tree }

pub fn branch(
  name: Str,
  grows_from: Str?,
  leaf_m2: F64,
  clusters: [ClusterSize],
  max_load_kg: Load = 1_000,
) -> Branch {
  Branch { name, grows_from, length_m: 1.0, diameter_mm: 20.0, leaf_m2, max_load_kg, clusters }
}

pub fn describe(branches: [Branch]) -> Description {
  Description {
    name: "Test",
    max_per_cluster: 2,
    growth: Growth {
      days_to_harvest: 100,
      fruitlet_grams: 10,
      full_size_grams: 260,
      leaf_sugar_grams_per_m2_day: 6.0,
    },
    grades: [
      Grade { name: "small", from_grams: 120, price_per_tray: 18 },
      Grade { name: "medium", from_grams: 155, price_per_tray: 27 },
      Grade { name: "large", from_grams: 190, price_per_tray: 36 },
    ],
    branches,
  }
}

type Apples = Int where 1 <= it <= 5

pub data DrawnBranch {
  parent: u8,
  leaves: u8,
  thickness: u8,
  strength: u8?,
  clusters: [Apples?; 3],
}

// The trunk is apart from the others so that there's always one.
pub data DrawnTree { trunk: DrawnBranch, others: [DrawnBranch?; 5], limit: u8 }

pub fn DrawnTree.tree(self) -> Tree {
  var branches = List<Branch>()
  for at, drawn in [@trunk] + @others.filter_map(other => other) {
    branches.push(Branch {
      name: "b{at}",
      grows_from: if at == 0 { none } else { "b{Int(drawn.parent) % at}" },
      length_m: 1.0,
      diameter_mm: F64(4 + drawn.thickness % 20),
      leaf_m2: F64(drawn.leaves % 16) / 50.0,
      max_load_kg: if drawn.strength is some(n) { tree.Kilograms.units(n % 20 * 100) } else { 100 },
      clusters: drawn.clusters.filter_map(size => size.map(n => ClusterSize(n))),
    })
  }

  Tree(Description { ..describe(branches), max_per_cluster: (@limit + 2) % 4 })
}
