// Damaged descriptions, and figures at the ends of their ranges. These call the modules directly.
import ./examples { young_json }
import ./grades { Grade }
import ./lightly_thinned
import ./plan
import ./report
import ./tree { Branch, Description, FixedCount }
import ./orchard

// Changes one byte of the example, or truncates it there.
test "a damaged description is refused or planned, and never panics" (
  position: u16,
  new_byte: u8?,
) {
  var input = copy young_json.bytes
  index = Int(position) % input.size
  if new_byte is some(byte) { input[index] = byte } else { input.truncate(index) }
  sample = tree.parse(input.utf8_lossy()) catch _ { return }
  least = lightly_thinned.find(sample).least
  expect report.write(sample, least, least).contains("Whole tree")
}

// Generated values lean toward the ends of each figure's range.
test "any figures that are in range get a plan" (
  growth: tree.Growth,
  grade: Grade,
  tray_kg: tree.TrayWeight,
  trees: tree.TreeCount?,
  trunk: Branch,
  limb: Branch,
) {
  branches = [
    Branch {
      ..trunk,
      name: "trunk",
      grows_from: none,
      clusters: trunk.clusters.first_items(2),
      keep: none,
    },
    Branch {
      ..limb,
      name: "limb",
      grows_from: "trunk",
      clusters: limb.clusters.first_items(2),
      keep: none,
    },
  ]
  sample = tree.Tree(Description {
    name: "",
    max_per_cluster: 2,
    tray_kg,
    trees,
    growth,
    grades: [Grade { ..grade, name: "grade {grade.name}" }],  // never blank or "undersized"
    branches,
  })

  planned = plan.choose(sample)
  expect report.write(sample, planned.best, planned.least).contains("Whole tree")
}

test "with figures at the ends of their ranges, a count that's fixed at a plan's is kept" (
  growth: tree.Growth,
  trunk: Branch,
  limb: Branch,
) {
  var described = Description { ..orchard.describe([trunk, limb]), growth }
  for at, edit own in described.branches {
    own.name = "b{at}"
    own.grows_from = if at == 0 { none } else { "b0" }
    own.clusters.truncate(2)
    own.keep = none
  }

  at = each(0, 1)
  keep = plan.choose(tree.Tree(described)).best.branches[at].kept
  described.branches[at].keep = FixedCount(keep)
  expect plan.choose(tree.Tree(described)).best.branches[at].kept == keep
}
