// These tests run the real main on a simulated machine.
import json
import server/scenarios { CommandResult, run_command, start_command }
import ./audit
import ./examples { like_plain, plain_json, plain_plan, young_json, young_plan }
import ./exhaustive
import ./generated
import ./grades { Dollars, Grade }
import ./lightly_thinned
import ./limbs
import ./orchard { bare_trunk, branch, fixed, position_of, with_spread }
import ./scaffolds { laterals, scaffold, strong_trunk, tip }
import ./sizes { SizeSpread }
import ./tree { Branch, Description, FixedCount }

fn with_tool(scene: fn()) {
  scenarios.run(main, autostart: false, files: [("tree.json", young_json)], scene)
}

// Runs the tool with this text on its standard input.
pub fn run_on_text(input: Str) -> CommandResult {
  var result = CommandResult {}
  with_tool(() => { result = run_command("-", input) })
  result
}

pub fn run_on(described: Description) -> CommandResult { run_on_text(json.encode(described)) }

// Runs the tool on a file, and expects the whole of this report.
pub fn expect_plan(described: Description, stdout: Str) {
  with_tool(() => {
    scenarios.write_file("tree.json", json.encode(described))
    expect run_command("tree.json") == CommandResult { stdout }
  })
}

// Returns what a tree's printed plan is worth, once it has passed the audit.
pub fn audited_value(described: Description) -> Dollars {
  result = run_on(described)
  expect result.exit_code == 0 and result.stderr == ""
  harvest = audit.check(described, result.stdout)
  expect harvest.is_borne
  Dollars.read(harvest.value.trim_prefix("$")) else panic("a value is in dollars")
}

// How a run ends if it's refused: with one line on standard error, and no plan.
pub fn refusal(message: Str, exit_code: u8 = 1) -> CommandResult {
  CommandResult { exit_code, stderr: "thin: {message}\n" }
}

pub fn too_heavy_for(limb: Str) -> CommandResult {
  refusal(
    "with the fixed counts, no thinning was found that keeps branch \"{limb}\" within its max_load_kg"
  )
}

test "the example's plan is printed, from a file or standard input" with scenarios {
  with_tool(() => {
    expect run_command("tree.json") == CommandResult { stdout: young_plan }
    expect run_command("-", input: young_json) == CommandResult { stdout: young_plan }
  })
}

test "the plain example's plan is printed" with scenarios {
  expect run_on_text(plain_json) == CommandResult { stdout: plain_plan }
}

test "a worker who follows any printed plan gets its harvest, and breaks no limb" (seed: u32)
    with scenarios {
  _ = audited_value(generated.varied(seed))
}

test "with a spread of sizes, any printed plan has room for its heavy loads" (
  seed: u32,
  spread: SizeSpread,
  trees: tree.TreeCount?,
) with scenarios {
  described = Description { ..with_spread(generated.varied(seed), spread), trees }
  _ = audited_value(described)
}

test "any fixed counts are kept and break no limb, or are refused since no thinning can bear them" (
  seed: u32,
  keeps_seed: u32,
  spread: SizeSpread,
) with scenarios {
  described = generated.with_any_keeps(with_spread(generated.varied(seed), spread), keeps_seed)
  if exhaustive.can_ever_bear(tree.Tree(described)) {
    _ = audited_value(described)
  } else {
    result = run_on(described)
    expect described.branches.any(own => result == too_heavy_for(own.name))
  }
}

fn shaded_limb() -> Description {
  like_plain(
    "Shaded limb",
    [
      bare_trunk(20),
      branch("low limb", "trunk", 0.0, [3, 4], 10, diameter_mm: 5.0),
      branch("low tip", "low limb", 0.3, [4, 3, 5, 2, 3], 5, diameter_mm: 2.0),
    ],
    max_per_cluster: 1,
    sold: :middle_grades,
  )
}

test "a limb that's stripped says that its side branch isn't" with scenarios {
  expect_plan(shaded_limb(), """
    Thinning plan: Shaded limb

    Branch      Apples  Keep  Pull  What to do
    trunk            0     0     0  No fruit.
    low limb         7     0     7  Pull off every apple. This does not cover its side branches.
    low tip         17     5    12  Thin every cluster to 1.
    Whole tree      24     5    19

    Expected at harvest

    Branch    Size (g)  Grade  Load (kg)  Limit (kg)
    trunk            -  -           1.03       20.00
    low limb         -  -           1.03       10.00
    low tip        206  100s        1.03        5.00

    Grade       Apples  Weight (kg)  Trays  Value
    100s             5         1.03   0.06  $1.90
    120s             0         0.00   0.00  $0.00
    undersized       0         0.00   0.00  $0.00
    Whole tree       5         1.03   0.06  $1.90

    Thinned only to the cluster maximum and the limbs' limits, it would be worth $1.86.

    """)
}

test "a trunk that's left as it is says where that stops, even past a bare limb" with scenarios {
  described = like_plain(
    "Through a bare limb",
    [
      branch("trunk", none, 0.3, [1, 1], 20, diameter_mm: 50.0),
      branch("leader", "trunk", 0.1, [], 10, diameter_mm: 16.0),
      branch("top", "leader", 0.3, [4, 3, 5], 5, diameter_mm: 16.0),
    ],
    sold: :middle_grades,
  )
  expect_plan(described, """
    Thinning plan: Through a bare limb

    Branch      Apples  Keep  Pull  What to do
    trunk            2     2     0  Leave it as it is. This does not cover its side branches.
    leader           0     0     0  No fruit.
    top             12     6     6  Thin every cluster to 2.
    Whole tree      14     8     6

    Expected at harvest

    Branch  Size (g)  Grade  Load (kg)  Limit (kg)
    trunk        237  100s        1.77       20.00
    leader         -  -           1.30       10.00
    top          216  100s        1.30        5.00

    Grade       Apples  Weight (kg)  Trays  Value
    100s             8         1.77   0.10  $3.25
    120s             0         0.00   0.00  $0.00
    undersized       0         0.00   0.00  $0.00
    Whole tree       8         1.77   0.10  $3.25

    Thinned only to the cluster maximum and the limbs' limits, it would be worth $3.25.

    """)
}

test "bare side shoots aren't mentioned, and a grade may share a branch's name" with scenarios {
  var described = like_plain(
    "Bare side shoots",
    [
      bare_trunk(20),
      branch("north", "trunk", 0.3, [3, 4, 2], 10, diameter_mm: 16.0),
      branch("north shoot", "north", 0.1, [], 1, diameter_mm: 16.0),
      branch("north twig", "north shoot", 0.05, [], 1, diameter_mm: 16.0),
      branch("south", "trunk", 0.3, [5, 2], 10, diameter_mm: 16.0),
    ],
    max_per_cluster: 1,
    sold: :middle_grades,
  )
  described.grades[1].name = "North"
  expect_plan(described, """
    Thinning plan: Bare side shoots

    Branch       Apples  Keep  Pull  What to do
    trunk             0     0     0  No fruit.
    north             9     3     6  Thin every cluster to 1.
    north shoot       0     0     0  No fruit.
    north twig        0     0     0  No fruit.
    south             7     2     5  Thin every cluster to 1.
    Whole tree       16     5    11

    Expected at harvest

    Branch       Size (g)  Grade  Load (kg)  Limit (kg)
    trunk               -  -           1.24       20.00
    north             247  North       0.74       10.00
    north shoot         -  -           0.00        1.00
    north twig          -  -           0.00        1.00
    south             247  North       0.50       10.00

    Grade       Apples  Weight (kg)  Trays  Value
    North            5         1.24   0.07  $2.27
    120s             0         0.00   0.00  $0.00
    undersized       0         0.00   0.00  $0.00
    Whole tree       5         1.24   0.07  $2.27

    Thinned only to the cluster maximum and the limbs' limits, it would be worth $2.27.

    """)
}

test "each limb with apples beyond it says where its instruction stops" with scenarios {
  described = like_plain(
    "Three deep",
    [
      branch("trunk", none, 0.12, [4, 3, 5, 4], 20, diameter_mm: 50.0),
      branch("east", "trunk", 0.25, [5, 4, 3], 10, diameter_mm: 8.0),
      branch("west", "trunk", 0.2, [2, 3], 10, diameter_mm: 8.0),
      branch("east tip", "EAST", 0.1, [4, 4], 0.3, diameter_mm: 5.0),
    ],
    sold: :middle_grades,
  )
  expect_plan(described, """
    Thinning plan: Three deep

    Branch      Apples  Keep  Pull  What to do
    trunk           16     4    12  Thin every cluster to 1. This does not cover its side branches.
    east            12     5     7  Leave 2 on each of 2 clusters. Thin the rest to 1. This does not cover its side branches.
    west             5     4     1  Thin every cluster to 2.
    east tip         8     1     7  Leave 1 on 1 cluster. Strip the rest.
    Whole tree      41    14    27

    Expected at harvest

    Branch      Size (g)  Grade  Load (kg)  Limit (kg)
    trunk            176  100s        2.51       20.00
    east      178 to 191  100s        1.12       10.00
    west             172  100s        0.69       10.00
    east tip         212  100s        0.21        0.30

    Grade       Apples  Weight (kg)  Trays  Value
    100s            14         2.51   0.14  $4.61
    120s             0         0.00   0.00  $0.00
    undersized       0         0.00   0.00  $0.00
    Whole tree      14         2.51   0.14  $4.61

    Thinned only to the cluster maximum and the limbs' limits, it would be worth $2.50.

    """)
}

fn one_limb(name: Str) -> Description {
  like_plain(name, [
    bare_trunk(20),
    branch("north", "trunk", 0.5, [5, 4, 5, 3, 4, 5, 2, 4], 10, diameter_mm: 16.0),
  ])
}

test "the manager's own growth figures and a maximum of 3 are planned with" with scenarios {
  var described = like_plain(
    "Own figures",
    [
      bare_trunk(30),
      branch("north", "trunk", 0.95, [5, 4, 3, 5, 2], 10, diameter_mm: 10.0),
      Branch {
        ..branch("south", "trunk", 0.7, [4, 4, 1, 3], 1.5, diameter_mm: 8.0),
        sunlight: 0.6,
      },
    ],
    max_per_cluster: 3,
  )
  described.growth.sugar_fraction = 0.18
  described.growth.half_saturation = 0.2
  described.growth.cluster_crowding = 0.05
  described.growth.wood_conductance = 4.0
  expect_plan(described, """
    Thinning plan: Own figures

    Branch      Apples  Keep  Pull  What to do
    trunk            0     0     0  No fruit.
    north           19    14     5  Thin every cluster to 3.
    south           12     7     5  Thin every cluster to 2.
    Whole tree      31    21    10

    Expected at harvest

    Branch    Size (g)  Grade  Load (kg)  Limit (kg)
    trunk            -  -           3.72       30.00
    north   177 to 184  100s        2.49       10.00
    south   174 to 182  100s        1.23        1.50

    Grade       Apples  Weight (kg)  Trays  Value
    80s              0         0.00   0.00  $0.00
    100s            21         3.72   0.21  $6.82
    120s             0         0.00   0.00  $0.00
    150s             0         0.00   0.00  $0.00
    undersized       0         0.00   0.00  $0.00
    Whole tree      21         3.72   0.21  $6.82

    Thinned only to the cluster maximum and the limbs' limits, it would be worth $6.48.

    """)
}

test "a maximum of 0 strips the whole tree" with scenarios {
  described = like_plain(
    "No crop this year",
    [
      branch("trunk", none, 0.1, [2], 30, diameter_mm: 50.0),
      branch("north", "trunk", 0.5, [5, 4, 3], 10, diameter_mm: 16.0),
    ],
    max_per_cluster: 0,
  )
  expect_plan(described, """
    Thinning plan: No crop this year

    Branch      Apples  Keep  Pull  What to do
    trunk            2     0     2  Pull off every apple. This does not cover its side branches.
    north           12     0    12  Pull off every apple.
    Whole tree      14     0    14

    Expected at harvest

    Branch  Size (g)  Grade  Load (kg)  Limit (kg)
    trunk          -  -           0.00       30.00
    north          -  -           0.00       10.00

    Grade       Apples  Weight (kg)  Trays  Value
    80s              0         0.00   0.00  $0.00
    100s             0         0.00   0.00  $0.00
    120s             0         0.00   0.00  $0.00
    150s             0         0.00   0.00  $0.00
    undersized       0         0.00   0.00  $0.00
    Whole tree       0         0.00   0.00  $0.00

    No thinning was found that makes this crop worth anything.

    """)
}

test "a block's full trays are printed after the one tree's plan" with scenarios {
  expect_plan(Description { ..one_limb("No spread"), trees: 1_200 }, """
    Thinning plan: No spread

    Branch      Apples  Keep  Pull  What to do
    trunk            0     0     0  No fruit.
    north           32    11    21  Leave 2 on each of 3 clusters. Thin the rest to 1.
    Whole tree      32    11    21

    Expected at harvest

    Branch    Size (g)  Grade  Load (kg)  Limit (kg)
    trunk            -  -           1.94       20.00
    north   170 to 182  100s        1.94       10.00

    Grade       Apples  Weight (kg)  Trays  Value
    80s              0         0.00   0.00  $0.00
    100s            11         1.94   0.11  $3.55
    120s             0         0.00   0.00  $0.00
    150s             0         0.00   0.00  $0.00
    undersized       0         0.00   0.00  $0.00
    Whole tree      11         1.94   0.11  $3.55

    Thinned only to the cluster maximum and the limbs' limits, it would be worth $1.68.

    Trees in the block: 1200

    Grade        Full trays     Value
    80s                   0     $0.00
    100s                129  $4257.00
    120s                  0     $0.00
    150s                  0     $0.00
    Whole block         129  $4257.00

    """)
}

test "a block of no trees is refused" with scenarios {
  input = json.encode(Description { ..one_limb("No spread"), trees: 1_200 }).replace("1200", "0")
  expect run_on_text(input) == refusal(`line 1: "trees": must be 1 to 1000000`)
}

test "a spread of sizes fills every grade, and adds the heavy loads" with scenarios {
  expect_plan(with_spread(one_limb("One limb"), 0.15), """
    Thinning plan: One limb

    Branch      Apples  Keep  Pull  What to do
    trunk            0     0     0  No fruit.
    north           32    10    22  Leave 2 on each of 2 clusters. Thin the rest to 1.
    Whole tree      32    10    22

    Expected at harvest

    Branch    Size (g)  Grade  Load (kg)  Heavy (kg)  Limit (kg)
    trunk            -  -           1.87        2.04       20.00
    north   178 to 191  100s        1.87        2.04       10.00

    Grade       Apples  Weight (kg)  Trays  Value
    80s           2.07         0.47   0.03  $0.91
    100s          5.11         0.97   0.05  $1.77
    120s          2.32         0.37   0.02  $0.50
    150s          0.48         0.06   0.00  $0.05
    undersized    0.02         0.00   0.00  $0.00
    Whole tree   10.00         1.87   0.10  $3.23

    Thinned only to the cluster maximum and the limbs' limits, it would be worth $2.16.

    """)
}

test "weak wood is thinned until its heavy load is within its limit" with scenarios {
  described = like_plain(
    "Weak wood",
    [
      bare_trunk(20),
      branch("limb", "trunk", 0.4, [3, 4, 2, 5, 3, 4, 3], 2.05, diameter_mm: 8.0),
      branch("tip", "limb", 0.3, [4, 3, 5, 2, 3], 0.95, diameter_mm: 4.0),
    ],
    max_per_cluster: 1,
  )
  expect_plan(with_spread(described, 0.2), """
    Thinning plan: Weak wood

    Branch      Apples  Keep  Pull  What to do
    trunk            0     0     0  No fruit.
    limb            24     7    17  Thin every cluster to 1. This does not cover its side branches.
    tip             17     1    16  Leave 1 on 1 cluster. Strip the rest.
    Whole tree      41     8    33

    Expected at harvest

    Branch  Size (g)  Grade  Load (kg)  Heavy (kg)  Limit (kg)
    trunk          -  -           1.78        2.03       20.00
    limb         218  80s         1.78        2.03        2.05
    tip          246  80s         0.25        0.35        0.95

    Grade       Apples  Weight (kg)  Trays  Value
    80s           4.83         1.21   0.07  $2.36
    100s          2.19         0.42   0.02  $0.77
    120s          0.72         0.11   0.01  $0.15
    150s          0.22         0.03   0.00  $0.02
    undersized    0.04         0.00   0.00  $0.00
    Whole tree    8.00         1.78   0.10  $3.31

    Thinned only to the cluster maximum and the limbs' limits, it would be worth $3.15.

    """)
}

test "apples that average undersized earn on the shares that pass full size" with scenarios {
  var described = like_plain(
    "Small variety",
    [bare_trunk(20), branch("north", "trunk", 0.31, [3, 4, 2, 5, 3, 4], 10, diameter_mm: 16.0)],
    max_per_cluster: 1,
  )
  described.growth.full_size_grams = 108
  expect_plan(with_spread(described, 0.3), """
    Thinning plan: Small variety

    Branch      Apples  Keep  Pull  What to do
    trunk            0     0     0  No fruit.
    north           21     6    15  Thin every cluster to 1.
    Whole tree      21     6    15

    Expected at harvest

    Branch  Size (g)  Grade       Load (kg)  Heavy (kg)  Limit (kg)
    trunk          -  -                0.61        0.77       20.00
    north        102  undersized       0.61        0.77       10.00

    Grade       Apples  Weight (kg)  Trays  Value
    80s           0.00         0.00   0.00  $0.00
    100s          0.08         0.01   0.00  $0.02
    120s          0.58         0.09   0.00  $0.12
    150s          1.76         0.22   0.01  $0.17
    undersized    3.59         0.30   0.00  $0.00
    Whole tree    6.00         0.61   0.02  $0.31

    Thinned only to the cluster maximum and the limbs' limits, it would be worth $0.31.

    """)
}

test "a crop with no share in any grade is worthless, and still has its block" with scenarios {
  var described = like_plain(
    "Crab apples",
    [bare_trunk(20), branch("north", "trunk", 0.3, [3, 4, 2, 5, 3, 4], 0.31, diameter_mm: 16.0)],
    max_per_cluster: 1,
  )
  described.growth.full_size_grams = 80
  described.trees = 500
  expect_plan(with_spread(described, 0.1), """
    Thinning plan: Crab apples

    Branch      Apples  Keep  Pull  What to do
    trunk            0     0     0  No fruit.
    north           21     3    18  Leave 1 on each of 3 clusters. Strip the rest.
    Whole tree      21     3    18

    Expected at harvest

    Branch  Size (g)  Grade       Load (kg)  Heavy (kg)  Limit (kg)
    trunk          -  -                0.24        0.26       20.00
    north         78  undersized       0.24        0.26        0.31

    Grade       Apples  Weight (kg)  Trays  Value
    80s           0.00         0.00   0.00  $0.00
    100s          0.00         0.00   0.00  $0.00
    120s          0.00         0.00   0.00  $0.00
    150s          0.00         0.00   0.00  $0.00
    undersized    3.00         0.24   0.00  $0.00
    Whole tree    3.00         0.24   0.00  $0.00

    No thinning was found that makes this crop worth anything.

    Trees in the block: 500

    Grade        Full trays  Value
    80s                   0  $0.00
    100s                  0  $0.00
    120s                  0  $0.00
    150s                  0  $0.00
    Whole block           0  $0.00

    """)
}

test "a block with a spread of sizes sells trays of every grade, even a marked-down one"
    with scenarios {
  var described = like_plain("Marked down", [
    bare_trunk(20),
    branch("north", "trunk", 0.55, [5, 4, 1, 3, 4], 10, diameter_mm: 6.0),
    branch("south", "trunk", 0.25, [3, 4, 2, 5, 3, 4], 10, diameter_mm: 5.0),
  ])
  described.grades.push(Grade { name: "juice", from_grams: 250, price_per_tray: 4.25 })
  described.tray_kg = 17.5
  described.trees = 2_000
  expect_plan(with_spread(described, 0.125), """
    Thinning plan: Marked down

    Branch      Apples  Keep  Pull  What to do
    trunk            0     0     0  No fruit.
    north           17     9     8  Thin every cluster to 2.
    south           21     6    15  Thin every cluster to 1.
    Whole tree      38    15    23

    Expected at harvest

    Branch    Size (g)  Grade        Load (kg)  Heavy (kg)  Limit (kg)
    trunk            -  -                 2.84        3.03       20.00
    north   195 to 210  100s to 80s       1.77        1.92       10.00
    south          178  100s              1.07        1.18       10.00

    Grade       Apples  Weight (kg)  Trays  Value
    juice         0.16         0.04   0.00  $0.01
    80s           3.01         0.67   0.04  $1.35
    100s          8.47         1.61   0.09  $3.03
    120s          3.03         0.48   0.03  $0.67
    150s          0.33         0.04   0.00  $0.04
    undersized    0.00         0.00   0.00  $0.00
    Whole tree   15.00         2.84   0.16  $5.09

    Thinned only to the cluster maximum and the limbs' limits, it would be worth $3.74.

    Trees in the block: 2000

    Grade        Full trays      Value
    juice                 4     $17.00
    80s                  76   $2660.00
    100s                183   $6039.00
    120s                 54   $1323.00
    150s                  5     $70.00
    Whole block         322  $10109.00

    """)
}

test "a spread above 0.3 is refused" with scenarios {
  input = json.encode(with_spread(one_limb("One limb"), 0.299)).replace("0.299", "0.301")
  expect run_on_text(input) == refusal(`line 1: "growth.size_spread": must be 0 to 0.3`)
}

test "the number of trees never changes the plan" (
  seed: u32,
  trees: tree.TreeCount,
  spread: SizeSpread,
) {
  one = with_spread(generated.varied(seed), spread)
  expect plan.choose(tree.Tree(Description { ..one, trees })).best
    == plan.choose(tree.Tree(one)).best
}

// A low limb, its tip and a leader, in that order, each with the count that's fixed for it.
fn three_limbs(name: Str, keeps: [FixedCount?; 3]) -> Description {
  low_limb = branch("low limb", "trunk", 0.35, [4, 3, 5, 2, 4, 3], 20)
  low_tip = branch("low tip", "low limb", 0.15, [3, 4, 3], 10)
  leader = branch("leader", "trunk", 0.25, [5, 4, 4, 3], 10)
  like_plain(
    name,
    [
      bare_trunk(40),
      Branch { ..low_limb, diameter_mm: 12.0, keep: keeps[0] },
      Branch { ..low_tip, length_m: 0.6, diameter_mm: 4.0, keep: keeps[1] },
      Branch { ..leader, diameter_mm: 8.0, keep: keeps[2] },
    ],
    sold: :middle_grades,
  )
}

test "a leader is stripped, and the rest is planned around that" with scenarios {
  expect_plan(three_limbs("Bare leader", [none, none, 0]), """
    Thinning plan: Bare leader

    Branch      Apples  Keep  Pull  What to do
    trunk            0     0     0  No fruit.
    low limb        21    11    10  Leave 2 on each of 5 clusters. Thin the rest to 1. This does not cover its side branches.
    low tip         10     3     7  Thin every cluster to 1.
    leader          16     0    16  Pull off every apple.
    Whole tree      47    14    33

    Expected at harvest

    Branch      Size (g)  Grade  Load (kg)  Limit (kg)
    trunk              -  -           2.53       40.00
    low limb  176 to 190  100s        2.53       20.00
    low tip          189  100s        0.57       10.00
    leader             -  -           0.00       10.00

    Grade       Apples  Weight (kg)  Trays  Value
    100s            14         2.53   0.14  $4.63
    120s             0         0.00   0.00  $0.00
    undersized       0         0.00   0.00  $0.00
    Whole tree      14         2.53   0.14  $4.63

    With the fixed counts, and the rest thinned only to the cluster maximum and the limbs' limits, it would be worth $2.68.

    """)
}

test "a limb's fixed count doesn't cover its side branches" with scenarios {
  expect_plan(three_limbs("Heavy low limb", [10, none, none]), """
    Thinning plan: Heavy low limb

    Branch      Apples  Keep  Pull  What to do
    trunk            0     0     0  No fruit.
    low limb        21    10    11  Leave 2 on each of 4 clusters. Thin the rest to 1. This does not cover its side branches.
    low tip         10     3     7  Thin every cluster to 1.
    leader          16     2    14  Leave 1 on each of 2 clusters. Strip the rest.
    Whole tree      47    15    32

    Expected at harvest

    Branch      Size (g)  Grade  Load (kg)  Limit (kg)
    trunk              -  -           2.72       40.00
    low limb  170 to 182  100s        2.29       20.00
    low tip          186  100s        0.56       10.00
    leader           218  100s        0.44       10.00

    Grade       Apples  Weight (kg)  Trays  Value
    100s            15         2.72   0.15  $4.99
    120s             0         0.00   0.00  $0.00
    undersized       0         0.00   0.00  $0.00
    Whole tree      15         2.72   0.15  $4.99

    With the fixed counts, and the rest thinned only to the cluster maximum and the limbs' limits, it would be worth $1.94.

    """)
}

test "counts can be fixed with a spread of sizes and a block" with scenarios {
  described = with_spread(three_limbs("Fixed block", [none, 4, 2]), 0.15)
  expect_plan(Description { ..described, trees: 1_200 }, """
    Thinning plan: Fixed block

    Branch      Apples  Keep  Pull  What to do
    trunk            0     0     0  No fruit.
    low limb        21     8    13  Leave 2 on each of 2 clusters. Thin the rest to 1. This does not cover its side branches.
    low tip         10     4     6  Leave 2 on 1 cluster. Thin the rest to 1.
    leader          16     2    14  Leave 1 on each of 2 clusters. Strip the rest.
    Whole tree      47    14    33

    Expected at harvest

    Branch      Size (g)  Grade         Load (kg)  Heavy (kg)  Limit (kg)
    trunk              -  -                  2.64        2.85       40.00
    low limb  182 to 196  100s               2.20        2.39       20.00
    low tip   163 to 176  120s to 100s       0.68        0.78       10.00
    leader           222  100s               0.44        0.54       10.00

    Grade       Apples  Weight (kg)  Trays  Value
    100s          9.84         2.01   0.11  $3.68
    120s          3.31         0.52   0.03  $0.71
    undersized    0.85         0.11   0.00  $0.00
    Whole tree   14.00         2.64   0.14  $4.39

    With the fixed counts, and the rest thinned only to the cluster maximum and the limbs' limits, it would be worth $3.68.

    Trees in the block: 1200

    Grade        Full trays     Value
    100s                133  $4389.00
    120s                 34   $833.00
    Whole block         167  $5222.00

    """)
}

test "every branch may be fixed" with scenarios {
  described = like_plain(
    "All fixed",
    [
      fixed(bare_trunk(40), 0),
      fixed(branch("east", "trunk", 0.3, [2, 1, 2], 10, diameter_mm: 12.0), 5),
      fixed(branch("west", "trunk", 0.25, [4, 3, 5, 2], 10, diameter_mm: 12.0), 4),
    ],
    sold: :middle_grades,
  )
  expect_plan(described, """
    Thinning plan: All fixed

    Branch      Apples  Keep  Pull  What to do
    trunk            0     0     0  No fruit.
    east             5     5     0  Leave it as it is.
    west            14     4    10  Thin every cluster to 1.
    Whole tree      19     9    10

    Expected at harvest

    Branch    Size (g)  Grade  Load (kg)  Limit (kg)
    trunk            -  -           1.84       40.00
    east    196 to 211  100s        1.00       10.00
    west           211  100s        0.84       10.00

    Grade       Apples  Weight (kg)  Trays  Value
    100s             9         1.84   0.10  $3.38
    120s             0         0.00   0.00  $0.00
    undersized       0         0.00   0.00  $0.00
    Whole tree       9         1.84   0.10  $3.38

    With the fixed counts, and the rest thinned only to the cluster maximum and the limbs' limits, it would be worth $3.38.

    """)
}

test "a fixed count is kept, even if it makes the crop worthless" with scenarios {
  described = like_plain(
    "Too many to size",
    [
      fixed(branch("trunk", none, 0.2, [3, 4, 2, 5, 3, 4], 40, diameter_mm: 50.0), 12),
      branch("side", "trunk", 0.05, [3, 2], 10, diameter_mm: 12.0),
    ],
    sold: :middle_grades,
  )
  expect_plan(described, """
    Thinning plan: Too many to size

    Branch      Apples  Keep  Pull  What to do
    trunk           21    12     9  Thin every cluster to 2. This does not cover its side branches.
    side             5     4     1  Thin every cluster to 2.
    Whole tree      26    16    10

    Expected at harvest

    Branch  Size (g)  Grade       Load (kg)  Limit (kg)
    trunk         78  undersized       1.24       40.00
    side          72  undersized       0.29       10.00

    Grade       Apples  Weight (kg)  Trays  Value
    100s             0         0.00   0.00  $0.00
    120s             0         0.00   0.00  $0.00
    undersized      16         1.24   0.00  $0.00
    Whole tree      16         1.24   0.00  $0.00

    With the fixed counts, no thinning was found that makes this crop worth anything.

    """)
}

test "a keep of null fixes nothing" with scenarios {
  described = three_limbs("Nothing fixed", [none, none, 7])
  input = json.encode(described).replace(`"keep":7`, `"keep":null`)
  stdout = """
    Thinning plan: Nothing fixed

    Branch      Apples  Keep  Pull  What to do
    trunk            0     0     0  No fruit.
    low limb        21     7    14  Leave 2 on 1 cluster. Thin the rest to 1. This does not cover its side branches.
    low tip         10     3     7  Thin every cluster to 1.
    leader          16     5    11  Leave 2 on 1 cluster. Thin the rest to 1.
    Whole tree      47    15    32

    Expected at harvest

    Branch      Size (g)  Grade  Load (kg)  Limit (kg)
    trunk              -  -           2.81       40.00
    low limb  177 to 190  100s        1.88       20.00
    low tip          189  100s        0.57       10.00
    leader    178 to 191  100s        0.93       10.00

    Grade       Apples  Weight (kg)  Trays  Value
    100s            15         2.81   0.16  $5.15
    120s             0         0.00   0.00  $0.00
    undersized       0         0.00   0.00  $0.00
    Whole tree      15         2.81   0.16  $5.15

    Thinned only to the cluster maximum and the limbs' limits, it would be worth $0.00.

    """
  expect run_on_text(input) == CommandResult { stdout }
}

test "a keep that's too large names the branch, and a negative one names the field" with scenarios {
  input = json.encode(three_limbs("Miscounted", [none, 11, none]))
  expect run_on_text(input) == refusal(`branch "low tip" has a keep of 11, but starts with only 10`)
  expect run_on_text(input.replace(`"keep":11`, `"keep":-1`))
    == refusal(`line 1: "branches[2].keep": must be at least 0`)
}

test "a keep that's over the cluster maximum is refused, though the branch has the apples"
    with scenarios {
  described = like_plain("Over the maximum", [
    bare_trunk(30),
    fixed(branch("north", "trunk", 0.5, [5, 1, 3], 10, diameter_mm: 16.0), 6),
  ])
  expect run_on(described)
    == refusal(`branch "north" has a keep of 6, but max_per_cluster allows it only 5`)
}

test "the example earns $19.33 with its leader and top stripped" with scenarios {
  var described = examples.young()
  for edit own in described.branches {
    if own.name is "leader" | "top" { own.keep = 0 }
  }

  expect audited_value(described) == 19.33
}

test "a keep of 0 on a bare trunk changes only the line after the grades" with scenarios {
  var described = examples.plain()
  described.branches[0].keep = 0
  expect_plan(
    described,
    plain_plan.replace("Thinned only", "With the fixed counts, and the rest thinned only"),
  )
}

test "a limb is stripped, if the fixed apples beyond it take its heavy load to its limit"
    with scenarios {
  var described = like_plain("Just borne", [
    branch("trunk", none, 0.0, [3], 30, diameter_mm: 50.0),
    branch("limb", "trunk", 0.0, [3], 0.044, diameter_mm: 16.0),
    fixed(branch("tip", "limb", 0.0, [3, 3], 5, diameter_mm: 16.0), 4),
  ])
  described.growth.fruitlet_grams = 10
  expect_plan(with_spread(described, 0.1), """
    Thinning plan: Just borne

    Branch      Apples  Keep  Pull  What to do
    trunk            3     2     1  Thin every cluster to 2. This does not cover its side branches.
    limb             3     0     3  Pull off every apple. This does not cover its side branches.
    tip              6     4     2  Thin every cluster to 2.
    Whole tree      12     6     6

    Expected at harvest

    Branch  Size (g)  Grade       Load (kg)  Heavy (kg)  Limit (kg)
    trunk         10  undersized       0.06        0.06       30.00
    limb           -  -                0.04        0.04        0.04
    tip           10  undersized       0.04        0.04        5.00

    Grade       Apples  Weight (kg)  Trays  Value
    80s           0.00         0.00   0.00  $0.00
    100s          0.00         0.00   0.00  $0.00
    120s          0.00         0.00   0.00  $0.00
    150s          0.00         0.00   0.00  $0.00
    undersized    6.00         0.06   0.00  $0.00
    Whole tree    6.00         0.06   0.00  $0.00

    With the fixed counts, no thinning was found that makes this crop worth anything.

    """)
}

test "fixed apples that a limb can't bear are refused, even if only their margin is over"
    with scenarios {
  // With no leaves, four apples weigh 40 g, and have a margin of 4 g for each 0.1 of spread.
  described = orchard.describe([
    branch("trunk", none, 0.0, [3]),
    branch("limb", "trunk", 0.0, [3], 0.044),
    fixed(branch("tip", "limb", 0.0, [3, 3]), 4),
  ])
  expect run_on(with_spread(described, 0.1)).exit_code == 0
  expect run_on(with_spread(described, 0.101)) == too_heavy_for("limb")
}

test "a scaffold is left crowded to hold a weak tip back, so that the rest can pay" with scenarios {
  west = [scaffold("west", 20.0, 40, leaf_m2: 0.8, clusters: 50), tip(0.8)]
  east = [scaffold("east", 20.0, 60)] + laterals("east", 4, 0.28, 30)
  described = like_plain("Large fruit only", [strong_trunk()] + west + east, sold: :large_grades)
  expect_plan(described, """
    Thinning plan: Large fruit only

    Branch      Apples  Keep  Pull  What to do
    trunk            0     0     0  No fruit.
    west           150    97    53  Leave 2 on each of 47 clusters. Thin the rest to 1. This does not cover its side branches.
    tip             30    10    20  Thin every cluster to 1.
    east             0     0     0  No fruit.
    east 1          90     5    85  Leave 1 on each of 5 clusters. Strip the rest.
    east 2          90     5    85  Leave 1 on each of 5 clusters. Strip the rest.
    east 3          90     5    85  Leave 1 on each of 5 clusters. Strip the rest.
    east 4          90     5    85  Leave 1 on each of 5 clusters. Strip the rest.
    Whole tree     540   127   413

    Expected at harvest

    Branch  Size (g)  Grade       Load (kg)  Limit (kg)
    trunk          -  -                9.92      200.00
    west    58 to 62  undersized       6.48       40.00
    tip           79  undersized       0.80        0.80
    east           -  -                3.43       60.00
    east 1       171  100s             0.86       20.00
    east 2       171  100s             0.86       20.00
    east 3       171  100s             0.86       20.00
    east 4       171  100s             0.86       20.00

    Grade       Apples  Weight (kg)  Trays  Value
    80s              0         0.00   0.00  $0.00
    100s            20         3.43   0.19  $6.30
    undersized     107         6.48   0.00  $0.00
    Whole tree     127         9.92   0.19  $6.30

    With the fixed counts, and the rest thinned only to the cluster maximum and the limbs' limits, it would be worth $0.00.

    """)
}

test "beside a weak tip's scaffold, two laterals are thinned into a better grade" with scenarios {
  west = [scaffold("west", 15.0, 40, leaf_m2: 1.0, clusters: 50), tip(0.8)]
  east = [scaffold("east", 15.0, 60)] + laterals("east", 2, 0.5, 20, diameter_mm: 12.0)
  expect_plan(like_plain("Two laterals", [strong_trunk()] + west + east), """
    Thinning plan: Two laterals

    Branch      Apples  Keep  Pull  What to do
    trunk            0     0     0  No fruit.
    west           150   100    50  Thin every cluster to 2. This does not cover its side branches.
    tip             30    10    20  Thin every cluster to 1.
    east             0     0     0  No fruit.
    east 1          60    14    46  Leave 1 on each of 14 clusters. Strip the rest.
    east 2          60    14    46  Leave 1 on each of 14 clusters. Strip the rest.
    Whole tree     300   138   162

    Expected at harvest

    Branch  Size (g)  Grade       Load (kg)  Limit (kg)
    trunk          -  -               10.66      200.00
    west          58  undersized       6.68       40.00
    tip           79  undersized       0.80        0.80
    east           -  -                3.99       60.00
    east 1       142  120s             1.99       20.00
    east 2       142  120s             1.99       20.00

    Grade       Apples  Weight (kg)  Trays  Value
    80s              0         0.00   0.00  $0.00
    100s             0         0.00   0.00  $0.00
    120s            28         3.99   0.22  $5.43
    150s             0         0.00   0.00  $0.00
    undersized     110         6.68   0.00  $0.00
    Whole tree     138        10.66   0.22  $5.43

    With the fixed counts, and the rest thinned only to the cluster maximum and the limbs' limits, it would be worth $0.00.

    """)
}

test "a weak tip's scaffold keeps only as many apples as it takes to hold the tip back"
    with scenarios {
  west = [scaffold("west", 20.0, 40, leaf_m2: 1.2, clusters: 50), tip(0.9)]
  east = [scaffold("east", 20.0, 60)] + laterals("east", 3, 0.5, 30)
  expect_plan(like_plain("Three laterals", [strong_trunk()] + west + east), """
    Thinning plan: Three laterals

    Branch      Apples  Keep  Pull  What to do
    trunk            0     0     0  No fruit.
    west           150    86    64  Leave 2 on each of 36 clusters. Thin the rest to 1. This does not cover its side branches.
    tip             30    10    20  Thin every cluster to 1.
    east             0     0     0  No fruit.
    east 1          90    10    80  Leave 1 on each of 10 clusters. Strip the rest.
    east 2          90    10    80  Leave 1 on each of 10 clusters. Strip the rest.
    east 3          90    10    80  Leave 1 on each of 10 clusters. Strip the rest.
    Whole tree     450   126   324

    Expected at harvest

    Branch  Size (g)  Grade       Load (kg)  Limit (kg)
    trunk          -  -               12.95      200.00
    west    79 to 85  undersized       7.82       40.00
    tip           89  undersized       0.90        0.90
    east           -  -                5.13       60.00
    east 1       170  100s             1.71       20.00
    east 2       170  100s             1.71       20.00
    east 3       170  100s             1.71       20.00

    Grade       Apples  Weight (kg)  Trays  Value
    80s              0         0.00   0.00  $0.00
    100s            30         5.13   0.28  $9.40
    120s             0         0.00   0.00  $0.00
    150s             0         0.00   0.00  $0.00
    undersized      96         7.82   0.00  $0.00
    Whole tree     126        12.95   0.28  $9.40

    With the fixed counts, and the rest thinned only to the cluster maximum and the limbs' limits, it would be worth $0.00.

    """)
}

test "with ten laterals a side, a crop that can pay around a weak tip isn't called worthless"
    with scenarios {
  sides =
    ["west", "east"].flat_map(side => [scaffold(side, 20.0, 100)] + laterals(side, 10, 0.4, 30))
  described =
    like_plain("Ten laterals a side", [strong_trunk()] + sides + [tip(0.9)], sold: :large_grades)
  expect audited_value(scaffolds.with_all_fixed(described, 60, 8)) == 26.30
  expect audited_value(described) >= 26.30
}

test "with four laterals a side, fixing only the tip earns as much as fixing every count"
    with scenarios {
  sides = ["west", "east"].flat_map(side => {
    [scaffold(side, 15.0, 50)] + laterals(side, 4, 0.6, 40, max_load_kg: 10)
  })

  described = like_plain("Four laterals a side", [strong_trunk()] + sides + [tip(0.8)])
  expect audited_value(scaffolds.with_all_fixed(described, 80, 13)) == 16.43
  expect audited_value(described) >= 16.43
}

test "with weak tips on two scaffolds, both are left crowded so that a third can pay"
    with scenarios {
  sides = ["west", "east", "south"].flat_map(side => {
    [scaffold(side, 20.0, 100)] + laterals(side, 6, 0.4, 30)
  })

  tips = [tip(0.8), Branch { ..tip(0.8), name: "second tip", grows_from: "east" }]
  described = like_plain("Two weak tips", [strong_trunk()] + sides + tips, sold: :large_grades)
  crowded =
    described.branches.map(own => if own.name.starts_with("east ") { fixed(own, 60) } else { own })
  known = scaffolds.with_all_fixed(Description { ..described, branches: crowded }, 60, 8)
  expect audited_value(known) == 15.02
  expect audited_value(described) >= 15.02
}

test "a fixed count isn't refused, though the tip and the trunk can only just bear it together"
    with scenarios {
  sides = ["west", "east", "south"].flat_map(side => {
    [scaffold(side, 25.0, 100)] + laterals(side, 10, 1.6, 40)
  })

  described = with_spread(like_plain("Three sides", [strong_trunk()] + sides + [tip(1.1)]), 0.1)
  expect audited_value(scaffolds.with_all_fixed(described, 80, 32)) == 217.91
  expect audited_value(described) >= 217.91
}

// These counts are the ones that the search settles on today, and aren't known to be the very best.
test "where only a plan with two counts can be borne, a short search goes on from it"
    with scenarios {
  sides = ["west", "east", "south"].flat_map(side => {
    [scaffold(side, 25.0, 100)] + laterals(side, 10, 1.6, 40)
  })

  var described = like_plain("Three sides, tip alone", [strong_trunk()] + sides + [tip(1.1)])
  described.grades[3].price_per_tray = 36
  expect_plan(with_spread(described, 0.1), """
    Thinning plan: Three sides, tip alone

    Branch      Apples  Keep  Pull  What to do
    trunk            0     0     0  No fruit.
    west             0     0     0  No fruit.
    west 1         120    78    42  Leave 2 on each of 38 clusters. Thin the rest to 1.
    west 2         120    80    40  Thin every cluster to 2.
    west 3         120    80    40  Thin every cluster to 2.
    west 4         120    80    40  Thin every cluster to 2.
    west 5         120    79    41  Leave 2 on each of 39 clusters. Thin the rest to 1.
    west 6         120    80    40  Thin every cluster to 2.
    west 7         120    79    41  Leave 2 on each of 39 clusters. Thin the rest to 1.
    west 8         120    80    40  Thin every cluster to 2.
    west 9         120    80    40  Thin every cluster to 2.
    west 10        120    80    40  Thin every cluster to 2.
    east             0     0     0  No fruit.
    east 1         120    34    86  Leave 1 on each of 34 clusters. Strip the rest.
    east 2         120    33    87  Leave 1 on each of 33 clusters. Strip the rest.
    east 3         120    32    88  Leave 1 on each of 32 clusters. Strip the rest.
    east 4         120    32    88  Leave 1 on each of 32 clusters. Strip the rest.
    east 5         120    33    87  Leave 1 on each of 33 clusters. Strip the rest.
    east 6         120    33    87  Leave 1 on each of 33 clusters. Strip the rest.
    east 7         120    33    87  Leave 1 on each of 33 clusters. Strip the rest.
    east 8         120    31    89  Leave 1 on each of 31 clusters. Strip the rest.
    east 9         120    35    85  Leave 1 on each of 35 clusters. Strip the rest.
    east 10        120    31    89  Leave 1 on each of 31 clusters. Strip the rest.
    south            0     0     0  No fruit.
    south 1        120    34    86  Leave 1 on each of 34 clusters. Strip the rest.
    south 2        120    32    88  Leave 1 on each of 32 clusters. Strip the rest.
    south 3        120    31    89  Leave 1 on each of 31 clusters. Strip the rest.
    south 4        120    31    89  Leave 1 on each of 31 clusters. Strip the rest.
    south 5        120    32    88  Leave 1 on each of 32 clusters. Strip the rest.
    south 6        120    35    85  Leave 1 on each of 35 clusters. Strip the rest.
    south 7        120    33    87  Leave 1 on each of 33 clusters. Strip the rest.
    south 8        120    32    88  Leave 1 on each of 32 clusters. Strip the rest.
    south 9        120    30    90  Leave 1 on each of 30 clusters. Strip the rest.
    south 10       120    34    86  Leave 1 on each of 34 clusters. Strip the rest.
    tip             30    10    20  Thin every cluster to 1.
    Whole tree    3630  1457  2173

    Expected at harvest

    Branch     Size (g)  Grade       Load (kg)  Heavy (kg)  Limit (kg)
    trunk             -  -              198.75      199.84      200.00
    west              -  -               78.37       78.93      100.00
    west 1    98 to 105  undersized       7.67        7.85       20.00
    west 2           96  undersized       7.75        7.92       20.00
    west 3           96  undersized       7.75        7.92       20.00
    west 4           96  undersized       7.75        7.92       20.00
    west 5    97 to 104  undersized       7.71        7.89       20.00
    west 6           96  undersized       7.75        7.92       20.00
    west 7    97 to 104  undersized       7.71        7.89       20.00
    west 8           96  undersized       7.75        7.92       20.00
    west 9           96  undersized       7.75        7.92       20.00
    west 10          96  undersized       7.75        7.92       20.00
    east              -  -               60.32       60.99      100.00
    east 1          182  100s             6.22        6.43       20.00
    east 2          184  100s             6.08        6.29       20.00
    east 3          185  100s             5.93        6.14       20.00
    east 4          185  100s             5.93        6.14       20.00
    east 5          184  100s             6.08        6.29       20.00
    east 6          184  100s             6.08        6.29       20.00
    east 7          184  100s             6.08        6.29       20.00
    east 8          186  100s             5.78        5.99       20.00
    east 9          181  100s             6.36        6.58       20.00
    east 10         186  100s             5.78        5.99       20.00
    south             -  -               60.05       60.72      100.00
    south 1         183  100s             6.24        6.45       20.00
    south 2         185  100s             5.95        6.16       20.00
    south 3         187  100s             5.80        6.01       20.00
    south 4         187  100s             5.80        6.01       20.00
    south 5         185  100s             5.95        6.16       20.00
    south 6         182  100s             6.38        6.60       20.00
    south 7         184  100s             6.10        6.31       20.00
    south 8         185  100s             5.95        6.16       20.00
    south 9         188  100s             5.65        5.85       20.00
    south 10        183  100s             6.24        6.45       20.00
    tip             103  undersized       1.03        1.10        1.10

    Grade        Apples  Weight (kg)  Trays    Value
    80s           56.76        12.38   0.69   $24.77
    100s         457.31        86.12   4.78  $157.88
    120s         132.78        21.31   1.18   $29.00
    150s          80.53         9.30   0.52    $7.24
    undersized   729.62        69.63   0.00    $0.00
    Whole tree  1457.00       198.75   7.17  $218.89

    With the fixed counts, and the rest thinned only to the cluster maximum and the limbs' limits, it would be worth $218.36.

    """)
}

// The example, whose leader can't bear the apples that are fixed on "east" and "top".
fn weak_leader() -> Description {
  var described = examples.young()
  for edit own in described.branches {
    if own.name == "leader" { own.max_load_kg = 3 }
    if own.name == "east" { own.keep = 20 }
    if own.name == "top" { own.keep = 14 }
  }

  described
}

test "a refusal names the limb that can't bear its fixed apples, whatever else is done"
    with scenarios {
  expect run_on(weak_leader()) == too_heavy_for("leader")
}

test "if several limbs can't bear their fixed apples, the last listed is named" with scenarios {
  var described = weak_leader()
  for edit own in described.branches {
    if own.name == "north tip" { own.keep = 12 }
  }

  expect run_on(described) == too_heavy_for("leader")
  described.branches[position_of(described, "leader")].max_load_kg = 14
  expect run_on(described) == too_heavy_for("north tip")
}

test "if no one limb is too weak for its fixed apples, one that's overloaded is named"
    with scenarios {
  // The tip needs the near branch crowded, and the trunk can't bear that.
  described = orchard.describe([
    branch("trunk", none, 0.0, [], 0.5),
    branch("near", "trunk", 0.3, List.filled(20, 2)),
    fixed(branch("tip", "near", 0.0, [1, 1], 0.2), 2),
  ])
  expect limbs.last_too_weak(tree.Tree(described)) is none
  expect run_on(described) == too_heavy_for("tip")
  expect run_on(Description { ..described, grades: examples.plain().grades })
    == too_heavy_for("tip")
}

test "a limb that's too weak for its fixed apple alone gets a plan, if more apples lower its margin"
    with scenarios {
  var described = with_spread(
    orchard.describe([
      branch("trunk", none, 0.06, List.filled(10, 1), 0.3),
      fixed(branch("tip", "trunk", 0.0, [1]), 1),
    ]),
    0.3,
  )
  described.growth.fruitlet_grams = 1
  described.growth.full_size_grams = 1_000
  expect limbs.last_too_weak(tree.Tree(described)) == 0
  expect audited_value(described) >= 0
}

test "a wrong description exits with 1, and prints no plan" with scenarios {
  expect run_on_text(young_json.replace(`"top"`, `"east"`))
    == refusal(`branch "east" is listed twice`)
  with_tool(() => {
    scenarios.write_file("latin1.json", [u8(0xe9)])
    expect run_command("latin1.json") == refusal("the description isn't UTF-8 text")
  })
}

test "a branch that's listed before the one that it grows from is refused" with scenarios {
  described = like_plain("Out of order", [
    bare_trunk(30),
    branch("tip", "north", 0.1, [3], 1, diameter_mm: 16.0),
    branch("north", "trunk", 0.5, [5, 3], 10, diameter_mm: 16.0),
  ])
  expect run_on(described)
    == refusal(`branch "tip" grows from "north", which isn't listed before it`)
}

test "a grade can't be called undersized" with scenarios {
  var described = shaded_limb()
  described.grades.push(Grade { name: "Undersized", from_grams: 90, price_per_tray: 5 })
  expect run_on(described)
    == refusal(`grade "Undersized" has the name that's kept for fruit below the smallest grade`)
}

test "of two grades with one name, the later is quoted, though it's the lighter" with scenarios {
  var described = shaded_limb()
  described.grades.push(Grade { name: " 100S", from_grams: 60, price_per_tray: 5 })
  expect run_on(described) == refusal(`grade " 100S" is listed twice`)
}

test "a grade with a blank name is numbered as it's listed, and not by weight" with scenarios {
  listed = [
    Grade { name: "100s", from_grams: 170, price_per_tray: 33 },
    Grade { name: " ", from_grams: 140, price_per_tray: 24.5 },
  ]
  expect run_on(Description { ..shaded_limb(), grades: listed })
    == refusal("grade number 2 has a blank name")
}

test "a wrong command line exits with 2" with scenarios {
  with_tool(() => {
    name = each("x", "missing.json")
    expect run_command(name) == refusal("\"{name}\": no such file or folder", exit_code: 2)
    expect run_command("").exit_code == 2
    expect run_command("--help").stdout.contains("usage")
  })
}

test "a name can't send control codes to the terminal" with scenarios {
  result = run_on_text(young_json.replace("Young", `\u001b[2J`).replace(`"top"`, `"t\u001bp"`))
  expect result.exit_code == 0 and not result.stdout.has(27)
}

// Changes one byte of the example, or truncates it there.
test "a damaged description is refused or planned, and never panics" (
  position: u16,
  new_byte: u8?,
) {
  var input = copy young_json.bytes
  index = Int(position) % input.size
  if new_byte is some(byte) { input[index] = byte } else { input.truncate(index) }
  sample = tree.parse(input.utf8_lossy()) catch _ { return }
  least = lightly_thinned.find(sample).least
  expect report.write(sample, least, least).contains("Whole tree")
}

// Generated values lean toward the ends of each figure's range.
test "any figures that are in range get a plan" (
  growth: tree.Growth,
  grade: Grade,
  tray_kg: tree.TrayWeight,
  trees: tree.TreeCount?,
  trunk: tree.Branch,
  limb: tree.Branch,
) {
  branches = [
    tree.Branch {
      ..trunk,
      name: "trunk",
      grows_from: none,
      clusters: trunk.clusters.first_items(2),
      keep: none,
    },
    tree.Branch {
      ..limb,
      name: "limb",
      grows_from: "trunk",
      clusters: limb.clusters.first_items(2),
      keep: none,
    },
  ]
  sample = tree.Tree(tree.Description {
    name: "",
    max_per_cluster: 2,
    tray_kg,
    trees,
    growth,
    grades: [Grade { ..grade, name: "grade {grade.name}" }],  // never blank or "undersized"
    branches,
  })

  planned = plan.choose(sample)
  expect report.write(sample, planned.best, planned.least).contains("Whole tree")
}

test "with figures at the ends of their ranges, a count that's fixed at a plan's is kept" (
  growth: tree.Growth,
  trunk: tree.Branch,
  limb: tree.Branch,
) {
  var described = Description { ..orchard.describe([trunk, limb]), growth }
  for at, edit own in described.branches {
    own.name = "b{at}"
    own.grows_from = if at == 0 { none } else { "b0" }
    own.clusters.truncate(2)
    own.keep = none
  }

  at = each(0, 1)
  keep = plan.choose(tree.Tree(described)).best.branches[at].kept
  described.branches[at].keep = FixedCount(keep)
  expect plan.choose(tree.Tree(described)).best.branches[at].kept == keep
}

test "a reader that goes away ends the tool with 141" with scenarios {
  with_tool(() => {
    process = start_command("tree.json")
    process.close_output()
    expect process.wait_for_exit(1m) == 141
  })
}
