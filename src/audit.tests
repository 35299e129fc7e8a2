// Checks a printed report against the description alone. A worker follows the words, the plain
// model grows what's left, and every cell is worked out again from that.
import ./grades { Grade }
import ./model
import ./tree { Description }
import ./worker

// What the harvest turns out to be. `value` is as it's printed.
pub data Harvest { is_borne: Bool, value: Text }

pub fn check(described: Description, report: Str) -> Harvest {
  parts = report.split_text("\n\n").list()
  expect parts.size == if described.trees is none { 6 } else { 8 }
  expect parts[0] == "Thinning plan: {described.name}"

  kept = check_work(described, rows(parts[1]))
  grams = model.apple_grams(described, kept)
  milligrams = List.filled_by(kept.size, at => weigh_each(kept[at], grams[at]))
  apples = milligrams.flat_map(own => own)
  if described.trees is some(trees) {
    expect parts[6] == "Trees in the block: {trees}"
    check_block(described, trees, apples, rows(parts[7]))
  }

  Harvest {
    is_borne: check_sizes(described, milligrams, rows(parts[3])),
    value: check_trays(described, apples, rows(parts[4])),
  }
}

// Returns the cells of a table, without its heading.
fn rows(table: Str) -> List<List<Text>> {
  table.lines()[1..].map(line => {
    line.split_text("  ").filter(cell => not cell.is_blank()).map(cell => "{cell.trim()}")
  })
}

// Returns the milligrams of each apple in these clusters.
fn weigh_each(clusters: [Int], grams: [F64]) -> List<Int> {
  var apples = List<Int>()
  for at, count in clusters {
    apples.grow_by(count, (grams[at] * 1_000.0).round().to_int() else panic("a weight is finite"))
  }

  apples
}

// Returns the apples that the worker leaves on each cluster of each branch.
fn check_work(described: Description, table: [List<Text>]) -> List<List<Int>> {
  expect table.size == described.branches.size + 1

  var kept = List<List<Int>>(), apples = 0
  for at, branch in described.branches {
    start = branch.clusters.map(size => Int(size))
    words = table[at][4].trim_suffix(" This does not cover its side branches.")
    says_where_it_stops = words != table[at][4]
    expect says_where_it_stops == (start.sum() > 0 and side_apples(described, at) > 0)

    left = worker.follow(words, start)
    expect left.all(count => count <= described.max_per_cluster)
    expect table[at][..4] == counts(branch.name, start.sum(), left.sum())
    kept.push(left)
    apples += start.sum()
  }

  expect table.last() == counts("Whole tree", apples, kept.sum(left => left.sum()))
  kept
}

// Returns the apples, before thinning, on all that grows from a limb.
fn side_apples(described: Description, limb: Int) -> Int {
  var apples = 0
  for at, branch in described.branches {
    if model.parent(described, at) == limb {
      apples += branch.clusters.sum(size => Int(size)) + side_apples(described, at)
    }
  }

  apples
}

fn counts(name: Str, apples: Int, kept: Int) -> List<Text> {
  [name, "{apples}", "{kept}", "{apples - kept}"]
}

// Returns whether every limb is within its limit.
fn check_sizes(described: Description, apples: [List<Int>], table: [List<Text>]) -> Bool {
  expect table.size == described.branches.size

  var loads = List.filled(apples.size, 0), is_borne = true
  for at, own in apples {
    var next: Int? = at
    while next is some(limb) {
      loads[limb] += own.sum()
      next = model.parent(described, limb)
    }
  }

  for at, branch in described.branches {
    limit = branch.max_load_kg.units * 1_000
    if loads[at] > limit { is_borne = false }
    expect table[at] == [
      branch.name,
      range(apples[at], apple => "{apple / 1_000}"),
      range(apples[at], apple => grade_of(described, apple)?.name else "undersized"),
      hundredths(loads[at], 1_000_000),
      hundredths(limit, 1_000_000),
    ]
  }

  is_borne
}

fn range(apples: [Int], label: fn(Int) -> Text) -> Text {
  (some(smallest), some(largest)) = (apples.min(), apples.max()) else return "-"
  if label(smallest) == label(largest) { return label(smallest) }
  "{label(smallest)} to {label(largest)}"
}

// Returns the whole tree's value.
fn check_trays(described: Description, apples: [Int], table: [List<Text>]) -> Text {
  var expected = List<List<Text>>()
  for grade in reverse described.grades.sorted_by(listed => listed.from_grams) {
    graded = apples.filter(apple => grade_of(described, apple) == grade)
    expected.push(totals(described, grade.name, graded))
  }

  undersized = apples.filter(apple => grade_of(described, apple) is none)
  expected.push(totals(described, "undersized", undersized))
  expected.push(totals(described, "Whole tree", apples))
  expect table == expected
  table[table.size - 1][4]
}

fn totals(described: Description, name: Str, apples: [Int]) -> List<Text> {
  tray = described.tray_kg.units * 1_000
  var packed = 0, earned = 0
  for apple in apples {
    grade = grade_of(described, apple) else continue
    packed += apple
    earned += apple * grade.price_per_tray.units
  }

  weight = hundredths(apples.sum(), 1_000_000)
  [name, "{apples.size}", weight, hundredths(packed, tray), "${hundredths(earned, 100 * tray)}"]
}

fn check_block(described: Description, trees: Int, apples: [Int], table: [List<Text>]) {
  var expected = List<List<Text>>(), all_trays = 0, all_cents = 0
  for grade in reverse described.grades.sorted_by(listed => listed.from_grams) {
    graded = apples.filter(apple => grade_of(described, apple) == grade)
    trays = graded.sum() * trees / (described.tray_kg.units * 1_000)
    cents = trays * grade.price_per_tray.units
    expected.push([grade.name, "{trays}", "${hundredths(cents, 100)}"])
    all_trays += trays
    all_cents += cents
  }

  expected.push(["Whole block", "{all_trays}", "${hundredths(all_cents, 100)}"])
  expect table == expected
}

fn grade_of(described: Description, apple: Int) -> Grade? {
  reached = described.grades.filter(grade => grade.from_grams.units <= apple)
  reached.max_by(grade => grade.from_grams)
}

fn hundredths(a: Int, b: Int) -> Text {
  nearest = (200 * a + b) / (2 * b)
  "{nearest / 100}.{(nearest % 100).zero_pad(2)}"
}
