// The trees in examples/, and their plans.
import json
import ./audit
import ./tree { Branch, Description, MaxPerCluster }

const readme: Str = embed "../README.md"

const small_json: Str = embed "../examples/small-tree.json"
const small_plan: Str = embed "../examples/small-tree.txt"

pub const young_json: Str = embed "../examples/young-tree.json"
pub const young_plan: Str = embed "../examples/young-tree.txt"

// The young tree, with no spread of sizes and no block.
pub const plain_json: Str = embed "../examples/plain-tree.json"
pub const plain_plan: Str = embed "../examples/plain-tree.txt"

pub fn young() -> Description { json.decode<Description>(young_json) }

pub fn plain() -> Description { json.decode<Description>(plain_json) }

// Which of the examples' grades are sold. They're the 150s, 120s, 100s and 80s, in that order.
pub table Sold  | first: Size | end: Size {
  all_grades    | 0           | 4
  middle_grades | 1           | 3
  large_grades  | 2           | 4
}

// Returns a tree with the plain example's figures and prices, and branches of its own.
pub fn like_plain(
  name: Str,
  branches: [Branch],
  max_per_cluster: MaxPerCluster = 2,
  sold: Sold = :all_grades,
) -> Description {
  usual = plain()
  Description {
    ..usual,
    name,
    max_per_cluster,
    grades: usual.grades[sold.first..sold.end],
    branches,
  }
}

test "the examples' plans stand up to an audit" {
  expect audit.check(json.decode<Description>(small_json), small_plan).is_borne
  expect audit.check(plain(), plain_plan).is_borne
  expect audit.check(young(), young_plan).is_borne
}

test "README.md shows the whole of the small example, and of its plan" {
  lines = each(small_json, small_plan).lines()
  expect readme.contains(
    lines.map(line => if line.is_empty() { "" } else { "    {line}" }).join("\n")
  )
}
