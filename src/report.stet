// The printed plan.
import printf
import unicode
import ./crop { Crop }
import ./instruction
import ./tree { Tree }

pub fn write(tree: Tree, chosen: Crop) -> Text {
  "Thinning plan: {printf.replace_control_chars(tree.name)}\n\n{work_table(tree, chosen)}"
}

fn work_table(tree: Tree, chosen: Crop) -> Text {
  var rows: List<List<Text>> = [["Branch", "Apples", "Keep", "Pull", "What to do"]]
  for at, branch in tree.branches {
    own = chosen.branches[at]
    words = instruction.for_branch(branch.clusters, own)
    rows.push([branch.name, "{branch.clusters.sum()}", "{own.kept}", "{own.pulled}", words])
  }

  rows.push([
    "Whole tree",
    "{tree.branches.sum(branch => branch.clusters.sum())}",
    "{chosen.branches.sum(own => own.kept)}",
    "{chosen.branches.sum(own => own.pulled)}",
  ])
  unicode.format_table(rows, [:left, :right, :right, :right])
}
