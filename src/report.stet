// The printed plan.
import printf
import unicode
import ./crop { BranchCrop, Crop, is_crop_of }
import ./grades { Grams }
import ./instruction
import ./packing { Bin }
import ./tree { Tree }

type ShownKilograms = Decimal(2)

// `least` is the crop with no more thinning than the limits demand, for comparison.
pub fn write(tree: Tree, chosen: Crop, least: Crop) -> Text {
  proved require is_crop_of(tree, chosen)

  [
    "Thinning plan: {printf.replace_control_chars(tree.name)}\n",
    work_table(tree, chosen),
    "Expected at harvest\n",
    size_table(tree, chosen),
    tray_table(tree, chosen),
    verdict(tree, chosen, least),
  ].join("\n")
}

fn work_table(tree: Tree, chosen: Crop) -> Text {
  proved require is_crop_of(tree, chosen)

  var rows: List<List<Text>> = [["Branch", "Apples", "Keep", "Pull", "What to do"]]
  for at, branch in tree.branches {
    own = chosen.branches[at]
    words = instruction.words(instruction.for_branch(branch.clusters, own))
    rows.push([branch.name, "{branch.clusters.sum()}", "{own.kept}", "{own.pulled}", words])
  }

  rows.push([
    "Whole tree",
    "{tree.branches.sum(branch => branch.clusters.sum())}",
    "{chosen.branches.sum(own => own.kept)}",
    "{chosen.branches.sum(own => own.pulled)}",
  ])
  unicode.format_table(rows, [:left, :right, :right, :right])
}

fn size_table(tree: Tree, chosen: Crop) -> Text {
  var rows: List<List<Text>> = [["Branch", "Size (g)", "Grade", "Load (kg)", "Limit (kg)"]]
  for at, branch in tree.branches {
    (sizes, grade_names) = size_range(tree, chosen.branches[at])
    limit = Grams(branch.max_load_kg.units)
    rows.push([branch.name, sizes, grade_names, kilograms(chosen.loads[at]), kilograms(limit)])
  }

  unicode.format_table(rows, [:left, :right, :left, :right, :right])
}

// Returns the range of a branch's apples, in grams and in grades. Grams are rounded down, so that
// an apple never seems to reach a grade that it misses.
fn size_range(tree: Tree, own: BranchCrop) -> (Text, Text) {
  apples = own.clusters.filter(cluster => cluster.kept > 0).map(cluster => cluster.apple)
  (some(smallest), some(largest)) = (apples.min(), apples.max()) else return ("-", "-")
  (
    span("{smallest.to_int(:floor)}", "{largest.to_int(:floor)}"),
    span(grade_name(tree, tree.grades.find(smallest)), grade_name(tree, tree.grades.find(largest))),
  )
}

fn span(low: Str, high: Str) -> Text {
  if low == high { low } else { "{low} to {high}" }
}

fn grade_name(tree: Tree, grade: Size?) -> Text {
  tree.grades.ascending[grade else return "undersized"].name
}

fn tray_table(tree: Tree, chosen: Crop) -> Text {
  proved require is_crop_of(tree, chosen)

  packout = packing.pack(tree, chosen)
  var rows: List<List<Text>> = [["Grade", "Apples", "Weight (kg)", "Trays", "Value"]]
  for grade, bin in reverse packout.graded {
    rows.push(tray_row(tree, grade_name(tree, grade), bin, bin.weight))
  }

  rows.push(tray_row(tree, grade_name(tree, none), packout.undersized, 0))
  rows.push(tray_row(tree, "Whole tree", packout.whole, packout.graded.sum(bin => bin.weight)))
  unicode.format_table(rows, [:left, :right, :right, :right, :right])
}

fn tray_row(tree: Tree, name: Str, bin: Bin, packed: Grams) -> List<Text> {
  trays = packing.trays(tree, packed)
  [name, "{bin.apples}", kilograms(bin.weight), "{trays}", "${packing.dollars(tree, bin.worth)}"]
}

fn verdict(tree: Tree, chosen: Crop, least: Crop) -> Text {
  if chosen.worth == 0 {
    return "No thinning was found that makes this crop worth anything.\n"
  }

  value = packing.dollars(tree, least.worth)
  "Thinned only to the cluster maximum and the limbs' limits, it would be worth ${value}.\n"
}

fn kilograms(weight: Grams) -> Text {
  "{ShownKilograms.from_ratio(weight.units, 1_000_000, :half_up) else panic("it only shrinks")}"
}
