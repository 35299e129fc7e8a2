// Checks a printed report against the description alone. A worker follows the words, the plain
// model grows what's left, and every cell is worked out again from that.
import ./grades { Grade }
import ./model { Portion }
import ./tree { Description }
import ./worker

// What the harvest turns out to be. `value` is as it's printed.
pub data Harvest { is_borne: Bool, value: Text }

pub fn check(described: Description, report: Str) -> Harvest {
  parts = report.split_text("\n\n").list()
  expect parts.size == if described.trees is none { 6 } else { 8 }
  expect parts[0] == "Thinning plan: {described.name}"

  kept = check_work(described, rows(parts[1]))
  grams = model.apple_grams(described, kept)
  milligrams = List.filled_by(kept.size, at => weigh_each(kept[at], grams[at]))
  apples = milligrams.flat_map(own => own)
  has_spread = described.growth.size_spread > 0
  if described.trees is some(trees) {
    expect parts[6] == "Trees in the block: {trees}"
    check_block(described, trees, apples, rows(parts[7]))
  }

  Harvest {
    is_borne: check_sizes(described, milligrams, rows(parts[3])),
    value: if has_spread {
      check_shares(described, apples, rows(parts[4]))
    } else {
      check_trays(described, apples, rows(parts[4]))
    },
  }
}

// Returns the cells of a table, without its heading.
fn rows(table: Str) -> List<List<Text>> {
  table.lines()[1..].map(line => {
    line.split_text("  ").filter(cell => not cell.is_blank()).map(cell => "{cell.trim()}")
  })
}

// Returns the milligrams of each apple in these clusters.
fn weigh_each(clusters: [Int], grams: [F64]) -> List<Int> {
  var apples = List<Int>()
  for at, count in clusters {
    apples.grow_by(count, (grams[at] * 1_000.0).round().to_int() else panic("a weight is finite"))
  }

  apples
}

// Returns the apples that the worker leaves on each cluster of each branch.
fn check_work(described: Description, table: [List<Text>]) -> List<List<Int>> {
  expect table.size == described.branches.size + 1

  var kept = List<List<Int>>(), apples = 0
  for at, branch in described.branches {
    start = branch.clusters.map(size => Int(size))
    words = table[at][4].trim_suffix(" This does not cover its side branches.")
    says_where_it_stops = words != table[at][4]
    expect says_where_it_stops == (start.sum() > 0 and side_apples(described, at) > 0)

    left = worker.follow(words, start)
    expect left.all(count => count <= described.max_per_cluster)
    expect branch.keep is none or branch.keep == left.sum()
    expect table[at][..4] == counts(branch.name, start.sum(), left.sum())
    kept.push(left)
    apples += start.sum()
  }

  expect table.last() == counts("Whole tree", apples, kept.sum(left => left.sum()))
  kept
}

// Returns the apples, before thinning, on all that grows from a limb.
fn side_apples(described: Description, limb: Int) -> Int {
  var apples = 0
  for at, branch in described.branches {
    if model.parent(described, at) == limb {
      apples += branch.clusters.sum(size => Int(size)) + side_apples(described, at)
    }
  }

  apples
}

fn counts(name: Str, apples: Int, kept: Int) -> List<Text> {
  [name, "{apples}", "{kept}", "{apples - kept}"]
}

// Returns whether every limb's heavy load is within its limit.
fn check_sizes(described: Description, apples: [List<Int>], table: [List<Text>]) -> Bool {
  expect table.size == described.branches.size

  var loads = List.filled(apples.size, 0), squares = List.filled(apples.size, 0), is_borne = true
  for at, own in apples {
    var next: Int? = at
    while next is some(limb) {
      loads[limb] += own.sum()
      squares[limb] += own.sum(apple => apple * apple)
      next = model.parent(described, limb)
    }
  }

  for at, branch in described.branches {
    limit = branch.max_load_kg.units * 1_000
    spread = F64(described.growth.size_spread)
    heavy = F64(loads[at]) + 2.0 * spread * F64(squares[at]).sqrt()
    if heavy > F64(limit) { is_borne = false }

    var expected: List<Text> = [
      branch.name,
      range(apples[at], apple => "{apple / 1_000}"),
      range(apples[at], apple => grade_of(described, apple)?.name else "undersized"),
      hundredths(loads[at], 1_000_000),
      hundredths(limit, 1_000_000),
    ]

    if spread > 0.0 {
      expected.insert(4, hundredths(heavy.floor().to_int() else panic("it's finite"), 1_000_000))
    }

    expect table[at] == expected
  }

  is_borne
}

fn range(apples: [Int], label: fn(Int) -> Text) -> Text {
  (some(smallest), some(largest)) = (apples.min(), apples.max()) else return "-"
  if label(smallest) == label(largest) { return label(smallest) }
  "{label(smallest)} to {label(largest)}"
}

// Returns the whole tree's value.
fn check_trays(described: Description, apples: [Int], table: [List<Text>]) -> Text {
  var expected = List<List<Text>>()
  for grade in reverse described.grades.sorted_by(listed => listed.from_grams) {
    graded = apples.filter(apple => grade_of(described, apple) == grade)
    expected.push(totals(described, grade.name, graded))
  }

  undersized = apples.filter(apple => grade_of(described, apple) is none)
  expected.push(totals(described, "undersized", undersized))
  expected.push(totals(described, "Whole tree", apples))
  expect table == expected
  table[table.size - 1][4]
}

fn totals(described: Description, name: Str, apples: [Int]) -> List<Text> {
  tray = described.tray_kg.units * 1_000
  var packed = 0, earned = 0
  for apple in apples {
    grade = grade_of(described, apple) else continue
    packed += apple
    earned += apple * grade.price_per_tray.units
  }

  weight = hundredths(apples.sum(), 1_000_000)
  [name, "{apples.size}", weight, hundredths(packed, tray), "${hundredths(earned, 100 * tray)}"]
}

// Returns the whole tree's value.
fn check_shares(described: Description, apples: [Int], table: [List<Text>]) -> Text {
  listed = described.grades.sorted_by(grade => grade.from_grams)
  expect table.map(row => row[0])
    == listed.reversed().map(grade => grade.name) + ["undersized", "Whole tree"]

  tray = F64(described.tray_kg) * 1e6
  slack = slack_milligrams(described, apples)
  var packed = 0.0, earned = 0.0
  for at, grade in listed.reversed() {
    share = share_of(described, apples, grade)
    price = F64(grade.price_per_tray)
    expect_near(table[at][1], share.apples, 1.1e-6 * F64(apples.size))
    expect_near(table[at][2], share.milligrams / 1e6, slack / 1e6)
    expect_near(table[at][3], share.milligrams / tray, slack / tray)
    expect_near(
      table[at][4].trim_prefix("$"),
      share.milligrams / tray * price,
      slack / tray * price,
    )
    packed += share.milligrams
    earned += share.milligrams / tray * price
  }

  [undersized, whole] = table[listed.size..] else panic("the rows' names were checked")
  small = share_of(described, apples, none)
  expect_near(undersized[1], small.apples, 1.1e-6 * F64(apples.size))
  expect_near(undersized[2], small.milligrams / 1e6, slack / 1e6)
  expect undersized[3] == "0.00" and undersized[4] == "$0.00"

  expect whole[1] == "{apples.size}.00" and whole[2] == hundredths(apples.sum(), 1_000_000)
  expect_near(whole[3], packed / tray, slack / tray)
  expect_near(
    whole[4].trim_prefix("$"),
    earned,
    slack / tray * listed.sum(grade => F64(grade.price_per_tray)),
  )
  whole[4]
}

// Returns a grade's share of these apples, or the undersized share if it's none.
fn share_of(described: Description, apples: [Int], grade: Grade?) -> Portion {
  from = grade?.from_grams.units else 0
  larger = described.grades.filter(other => grade is none or other.from_grams.units > from)
  to = larger.map(other => other.from_grams.units).min() else 1_000_000_000

  spread = F64(described.growth.size_spread)
  var total = Portion { apples: 0.0, milligrams: 0.0 }
  for apple in apples {
    (lower, upper) =
      (model.lighter_than(from, apple, spread), model.lighter_than(to, apple, spread))
    total.apples += upper.apples - lower.apples
    total.milligrams += upper.milligrams - lower.milligrams
  }

  total
}

// With a spread, the program works each apple's share to a milligram, and the model doesn't round.
fn slack_milligrams(described: Description, apples: [Int]) -> F64 {
  if described.growth.size_spread == 0 { 0.0 } else { 1.02 * F64(apples.size) }
}

// The cell is the nearest hundredth to some number that's within `slack` of `exact`.
fn expect_near(cell: Str, exact: F64, slack: F64) {
  shown = cell.to_float() else panic("{cell} isn't a number")
  expect cell == shown.to_fixed(2) and (shown - exact).abs() <= 0.005 + slack + 1e-12
}

fn check_block(described: Description, trees: Int, apples: [Int], table: [List<Text>]) {
  tray = F64(described.tray_kg.units * 1_000)
  slack = slack_milligrams(described, apples)
  var expected = List<List<Text>>(), all_trays = 0, all_cents = 0
  for at, grade in described.grades.sorted_by(listed => listed.from_grams).reversed() {
    weight = share_of(described, apples, grade).milligrams
    trays = table[at][1].to_int() else panic("full trays are a whole number")
    expect F64(trays) * tray <= (weight + slack) * F64(trees)
    expect F64(trays + 1) * tray > (weight - slack) * F64(trees)

    cents = trays * grade.price_per_tray.units
    expected.push([grade.name, "{trays}", "${hundredths(cents, 100)}"])
    all_trays += trays
    all_cents += cents
  }

  expected.push(["Whole block", "{all_trays}", "${hundredths(all_cents, 100)}"])
  expect table == expected
}

fn grade_of(described: Description, apple: Int) -> Grade? {
  reached = described.grades.filter(grade => grade.from_grams.units <= apple)
  reached.max_by(grade => grade.from_grams)
}

fn hundredths(a: Int, b: Int) -> Text {
  nearest = (200 * a + b) / (2 * b)
  "{nearest / 100}.{(nearest % 100).zero_pad(2)}"
}
