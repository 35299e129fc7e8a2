// The printed plan.
part cells

import printf
import unicode
import ./block { Sale }
import ./crop { BranchCrop, Crop, is_crop_of }
import ./grades { Grams }
import ./heavy
import ./instruction
import ./packing { Bin, Packout }
import ./side_branches
import ./tree { Branch, Tree }

type Row = List<Text>
type Hundredths = Decimal(2)

// `least` is the crop with no more thinning than the limits demand, for comparison.
pub fn write(tree: Tree, chosen: Crop, least: Crop) -> Text {
  proved require is_crop_of(tree, chosen)

  packout = packing.pack(tree, chosen)
  var parts: List<Text> = [
    "Thinning plan: {printf.replace_control_chars(tree.name)}\n",
    unicode.format_table(work_rows(tree, chosen), [:left, :right, :right, :right]),
    "Expected at harvest\n",
    unicode.format_table(size_rows(tree, chosen), [:left, :right, :left, :right, :right, :right]),
    unicode.format_table(tray_rows(tree, packout), [:left, :right, :right, :right, :right]),
    verdict(tree, chosen, least),
  ]

  if tree.trees is some(trees) {
    sales = block.sell(tree, packout, trees)
    parts.push("Trees in the block: {trees}\n")
    parts.push(unicode.format_table(block_rows(tree, sales), [:left, :right, :right]))
  }

  parts.join("\n")
}

// A heading, each branch in turn, and the totals.
fn work_rows(tree: Tree, chosen: Crop) -> List<Row> {
  proved require is_crop_of(tree, chosen)
  claim result.size == tree.branches.size + 2
  claim every at, branch in tree.branches {
    tells_work(result[at + 1], branch, chosen.branches[at], side_branches.have_fruit(tree, at))
  }

  // A manager who fixed a branch's count reads that count in its row.
  claim every at, branch in tree.branches {
    if branch.keep is some(count) {
      result[at + 1] is [_, _, keep, _, _] and parsed_int(keep) == count
    }
  }

  claim result.last() is some([_, apples, keep, pull])
    and parsed_int(apples) == tree.branches.sum(branch => branch.clusters.sum())
    and parsed_int(keep) == chosen.branches.sum(own => own.kept)
    and parsed_int(pull) == chosen.branches.sum(own => own.pulled)

  var rows: List<Row> = [["Branch", "Apples", "Keep", "Pull", "What to do"]]
  has_side_fruit = side_branches.find_fruit(tree)
  for at, branch in tree.branches {
    rows.push(work_row(branch, chosen.branches[at], has_side_fruit[at]))
  }

  rows.push([
    "Whole tree",
    "{tree.branches.sum(branch => branch.clusters.sum())}",
    "{chosen.branches.sum(own => own.kept)}",
    "{chosen.branches.sum(own => own.pulled)}",
  ])
  rows
}

fn work_row(branch: Branch, own: BranchCrop, has_side_fruit: Bool) -> Row {
  proved require crop.is_spread_over(branch.clusters, own)
  claim tells_work(result, branch, own, has_side_fruit)

  // Rows are handed out one at a time, so each has to say where it stops.
  var words = instruction.words(instruction.for_branch(branch.clusters, own))
  if has_side_fruit and branch.clusters.sum() > 0 {
    words.add(" This does not cover its side branches.")
  }

  [branch.name, "{branch.clusters.sum()}", "{own.kept}", "{own.pulled}", words]
}

// A heading, and each branch in turn.
fn size_rows(tree: Tree, chosen: Crop) -> List<Row> {
  proved require is_crop_of(tree, chosen)
  claim result.size == tree.branches.size + 1
  claim every at in 0..tree.branches.size { tells_load(result[at + 1], tree, chosen, at) }

  has_spread = tree.growth.size_spread > 0
  var heading: Row = ["Branch", "Size (g)", "Grade", "Load (kg)"]
  if has_spread { heading.push("Heavy (kg)") }
  heading.push("Limit (kg)")

  heavy_loads = heavy.loads(tree, chosen)
  var rows: List<Row> = [heading]
  for at in 0..tree.branches.size { rows.push(size_row(tree, chosen, at, heavy_loads[at])) }
  rows
}

fn size_row(tree: Tree, chosen: Crop, at: Size, heavy_load: Grams) -> Row {
  proved require heavy.is_heavy_load(tree, chosen, at, heavy_load.units)
  claim tells_load(result, tree, chosen, at)

  branch = tree.branches[at]
  (sizes, grade_names) = size_range(tree, chosen.branches[at])
  var row: Row = [branch.name, sizes, grade_names, kilograms(chosen.loads[at])]
  if tree.growth.size_spread > 0 { row.push(kilograms(heavy_load)) }
  row.push(kilograms(branch.max_load()))
  row
}

// Returns the range of a branch's apples, in grams and in grades. Grams are rounded down, so that
// an apple never seems to reach a grade that it misses.
fn size_range(tree: Tree, own: BranchCrop) -> (Text, Text) {
  apples = own.clusters.filter(cluster => cluster.kept > 0).map(cluster => cluster.apple)
  (some(smallest), some(largest)) = (apples.min(), apples.max()) else return ("-", "-")
  (
    span("{smallest.to_int(:floor)}", "{largest.to_int(:floor)}"),
    span(grade_name(tree, tree.grades.find(smallest)), grade_name(tree, tree.grades.find(largest))),
  )
}

fn span(low: Str, high: Str) -> Text {
  if low == high { low } else { "{low} to {high}" }
}

fn grade_name(tree: Tree, grade: Size?) -> Text {
  tree.grades.ascending[grade else return grades.undersized_name].name
}

// A heading, the grades from the largest down, the undersized apples, and the totals.
fn tray_rows(tree: Tree, packout: Packout) -> List<Row> {
  proved require packout.graded.size == tree.grades.ascending.size
  spec count = packout.graded.size
  claim result.size == count + 3
  claim every grade, bin in packout.graded {
    tells_bin(result[count - grade], tree, tree.grades.ascending[grade].name, bin, bin.weight.units)
  }

  claim tells_bin(result[count + 1], tree, "undersized", packout.undersized, 0)
  claim tells_bin(
    result[count + 2],
    tree,
    "Whole tree",
    packout.whole,
    packout.graded.sum(bin => bin.weight.units),
  )

  var rows: List<Row> = [["Grade", "Apples", "Weight (kg)", "Trays", "Value"]]
  for grade, bin in reverse packout.graded {
    invariant rows.size == count - grade + 1

    rows.push(tray_row(tree, grade_name(tree, grade), bin, bin.weight))
  }

  rows.push(tray_row(tree, grade_name(tree, none), packout.undersized, 0))
  rows.push(tray_row(tree, "Whole tree", packout.whole, packout.graded.sum(bin => bin.weight)))
  rows
}

fn tray_row(tree: Tree, name: Str, bin: Bin, packed: Grams) -> Row {
  claim tells_bin(result, tree, name, bin, packed.units)

  apples = if tree.growth.size_spread == 0 {
    "{bin.apples.to_int(:half_up)}"
  } else {
    hundredths(bin.apples.units)
  }

  trays = packing.trays(tree, packed)
  [name, apples, kilograms(bin.weight), "{trays}", "${packing.dollars(tree, bin.worth)}"]
}

fn verdict(tree: Tree, chosen: Crop, least: Crop) -> Text {
  is_any_fixed = tree.branches.any(branch => branch.keep is not none)
  if chosen.worth(tree) == 0 {
    opening = if is_any_fixed { "With the fixed counts, no" } else { "No" }
    return "{opening} thinning was found that makes this crop worth anything.\n"
  }

  opening = if is_any_fixed { "With the fixed counts, and the rest thinned" } else { "Thinned" }
  value = packing.dollars(tree, least.worth(tree))
  "{opening} only to the cluster maximum and the limbs' limits, it would be worth ${value}.\n"
}

// A heading, the grades from the largest down, and the totals.
fn block_rows(tree: Tree, sales: [Sale]) -> List<Row> {
  proved require sales.size == tree.grades.ascending.size
  claim result.size == sales.size + 2
  claim every grade, sale in sales {
    tells_sale(
      result[sales.size - grade],
      tree.grades.ascending[grade].name,
      sale.trays,
      sale.cents,
    )
  }

  claim tells_sale(
    result[sales.size + 1],
    "Whole block",
    sales.sum(sale => sale.trays),
    sales.sum(sale => sale.cents),
  )

  var rows: List<Row> = [["Grade", "Full trays", "Value"]]
  for grade, sale in reverse sales { rows.push(block_row(grade_name(tree, grade), sale)) }

  whole = Sale { trays: sales.sum(sale => sale.trays), cents: sales.sum(sale => sale.cents) }
  rows.push(block_row("Whole block", whole))
  rows
}

fn block_row(name: Str, sale: Sale) -> Row {
  claim tells_sale(result, name, sale.trays, sale.cents)

  [name, "{sale.trays}", "${sale.cents / 100}.{Int(sale.cents % 100).zero_pad(2)}"]
}

fn kilograms(weight: Grams) -> Text {
  claim shows_ratio(result, weight.units, 1_000_000)

  hundredths(weight.units)
}

fn hundredths(millionths: Int) -> Text {
  claim shows_ratio(result, millionths, 1_000_000)

  "{Hundredths.from_ratio(millionths, 1_000_000, :half_up) else panic("it only shrinks")}"
}
