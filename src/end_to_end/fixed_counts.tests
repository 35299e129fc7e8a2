// Trees with a `keep` on some of their branches.
import json
import server/scenarios { CommandResult }
import /src/examples { like_plain, plain_plan }
import /src/main { audited_value, expect_plan, refusal, run_on, run_on_text }
import /src/orchard { bare_trunk, branch, fixed, with_spread }
import /src/tree { Branch, Description, FixedCount }

// A low limb, its tip and a leader, in that order, each with the count that's fixed for it.
fn three_limbs(name: Str, keeps: [FixedCount?; 3]) -> Description {
  low_limb = branch("low limb", "trunk", 0.35, [4, 3, 5, 2, 4, 3], 20)
  low_tip = branch("low tip", "low limb", 0.15, [3, 4, 3], 10)
  leader = branch("leader", "trunk", 0.25, [5, 4, 4, 3], 10)
  like_plain(
    name,
    [
      bare_trunk(40),
      Branch { ..low_limb, diameter_mm: 12.0, keep: keeps[0] },
      Branch { ..low_tip, length_m: 0.6, diameter_mm: 4.0, keep: keeps[1] },
      Branch { ..leader, diameter_mm: 8.0, keep: keeps[2] },
    ],
    sold: :middle_grades,
  )
}

test "a leader is stripped, and the rest is planned around that" with scenarios {
  expect_plan(three_limbs("Bare leader", [none, none, 0]), """
    Thinning plan: Bare leader

    Branch      Apples  Keep  Pull  What to do
    trunk            0     0     0  No fruit.
    low limb        21    11    10  Leave 2 on each of 5 clusters. Thin the rest to 1. This does not cover its side branches.
    low tip         10     3     7  Thin every cluster to 1.
    leader          16     0    16  Pull off every apple.
    Whole tree      47    14    33

    Expected at harvest

    Branch      Size (g)  Grade  Load (kg)  Limit (kg)
    trunk              -  -           2.53       40.00
    low limb  176 to 190  100s        2.53       20.00
    low tip          189  100s        0.57       10.00
    leader             -  -           0.00       10.00

    Grade       Apples  Weight (kg)  Trays  Value
    100s            14         2.53   0.14  $4.63
    120s             0         0.00   0.00  $0.00
    undersized       0         0.00   0.00  $0.00
    Whole tree      14         2.53   0.14  $4.63

    With the fixed counts, and the rest thinned only to the cluster maximum and the limbs' limits, it would be worth $2.68.

    """)
}

test "a limb's fixed count doesn't cover its side branches" with scenarios {
  expect_plan(three_limbs("Heavy low limb", [10, none, none]), """
    Thinning plan: Heavy low limb

    Branch      Apples  Keep  Pull  What to do
    trunk            0     0     0  No fruit.
    low limb        21    10    11  Leave 2 on each of 4 clusters. Thin the rest to 1. This does not cover its side branches.
    low tip         10     3     7  Thin every cluster to 1.
    leader          16     2    14  Leave 1 on each of 2 clusters. Strip the rest.
    Whole tree      47    15    32

    Expected at harvest

    Branch      Size (g)  Grade  Load (kg)  Limit (kg)
    trunk              -  -           2.72       40.00
    low limb  170 to 182  100s        2.29       20.00
    low tip          186  100s        0.56       10.00
    leader           218  100s        0.44       10.00

    Grade       Apples  Weight (kg)  Trays  Value
    100s            15         2.72   0.15  $4.99
    120s             0         0.00   0.00  $0.00
    undersized       0         0.00   0.00  $0.00
    Whole tree      15         2.72   0.15  $4.99

    With the fixed counts, and the rest thinned only to the cluster maximum and the limbs' limits, it would be worth $1.94.

    """)
}

test "counts can be fixed with a spread of sizes and a block" with scenarios {
  described = with_spread(three_limbs("Fixed block", [none, 4, 2]), 0.15)
  expect_plan(Description { ..described, trees: 1_200 }, """
    Thinning plan: Fixed block

    Branch      Apples  Keep  Pull  What to do
    trunk            0     0     0  No fruit.
    low limb        21     8    13  Leave 2 on each of 2 clusters. Thin the rest to 1. This does not cover its side branches.
    low tip         10     4     6  Leave 2 on 1 cluster. Thin the rest to 1.
    leader          16     2    14  Leave 1 on each of 2 clusters. Strip the rest.
    Whole tree      47    14    33

    Expected at harvest

    Branch      Size (g)  Grade         Load (kg)  Heavy (kg)  Limit (kg)
    trunk              -  -                  2.64        2.85       40.00
    low limb  182 to 196  100s               2.20        2.39       20.00
    low tip   163 to 176  120s to 100s       0.68        0.78       10.00
    leader           222  100s               0.44        0.54       10.00

    Grade       Apples  Weight (kg)  Trays  Value
    100s          9.84         2.01   0.11  $3.68
    120s          3.31         0.52   0.03  $0.71
    undersized    0.85         0.11   0.00  $0.00
    Whole tree   14.00         2.64   0.14  $4.39

    With the fixed counts, and the rest thinned only to the cluster maximum and the limbs' limits, it would be worth $3.68.

    Trees in the block: 1200

    Grade        Full trays     Value
    100s                133  $4389.00
    120s                 34   $833.00
    Whole block         167  $5222.00

    """)
}

test "every branch may be fixed" with scenarios {
  described = like_plain(
    "All fixed",
    [
      fixed(bare_trunk(40), 0),
      fixed(branch("east", "trunk", 0.3, [2, 1, 2], 10, diameter_mm: 12.0), 5),
      fixed(branch("west", "trunk", 0.25, [4, 3, 5, 2], 10, diameter_mm: 12.0), 4),
    ],
    sold: :middle_grades,
  )
  expect_plan(described, """
    Thinning plan: All fixed

    Branch      Apples  Keep  Pull  What to do
    trunk            0     0     0  No fruit.
    east             5     5     0  Leave it as it is.
    west            14     4    10  Thin every cluster to 1.
    Whole tree      19     9    10

    Expected at harvest

    Branch    Size (g)  Grade  Load (kg)  Limit (kg)
    trunk            -  -           1.84       40.00
    east    196 to 211  100s        1.00       10.00
    west           211  100s        0.84       10.00

    Grade       Apples  Weight (kg)  Trays  Value
    100s             9         1.84   0.10  $3.38
    120s             0         0.00   0.00  $0.00
    undersized       0         0.00   0.00  $0.00
    Whole tree       9         1.84   0.10  $3.38

    With the fixed counts, and the rest thinned only to the cluster maximum and the limbs' limits, it would be worth $3.38.

    """)
}

test "a fixed count is kept, even if it makes the crop worthless" with scenarios {
  described = like_plain(
    "Too many to size",
    [
      fixed(branch("trunk", none, 0.2, [3, 4, 2, 5, 3, 4], 40, diameter_mm: 50.0), 12),
      branch("side", "trunk", 0.05, [3, 2], 10, diameter_mm: 12.0),
    ],
    sold: :middle_grades,
  )
  expect_plan(described, """
    Thinning plan: Too many to size

    Branch      Apples  Keep  Pull  What to do
    trunk           21    12     9  Thin every cluster to 2. This does not cover its side branches.
    side             5     4     1  Thin every cluster to 2.
    Whole tree      26    16    10

    Expected at harvest

    Branch  Size (g)  Grade       Load (kg)  Limit (kg)
    trunk         78  undersized       1.24       40.00
    side          72  undersized       0.29       10.00

    Grade       Apples  Weight (kg)  Trays  Value
    100s             0         0.00   0.00  $0.00
    120s             0         0.00   0.00  $0.00
    undersized      16         1.24   0.00  $0.00
    Whole tree      16         1.24   0.00  $0.00

    With the fixed counts, no thinning was found that makes this crop worth anything.

    """)
}

test "a keep of null fixes nothing" with scenarios {
  described = three_limbs("Nothing fixed", [none, none, 7])
  input = json.encode(described).replace(`"keep":7`, `"keep":null`)
  stdout = """
    Thinning plan: Nothing fixed

    Branch      Apples  Keep  Pull  What to do
    trunk            0     0     0  No fruit.
    low limb        21     7    14  Leave 2 on 1 cluster. Thin the rest to 1. This does not cover its side branches.
    low tip         10     3     7  Thin every cluster to 1.
    leader          16     5    11  Leave 2 on 1 cluster. Thin the rest to 1.
    Whole tree      47    15    32

    Expected at harvest

    Branch      Size (g)  Grade  Load (kg)  Limit (kg)
    trunk              -  -           2.81       40.00
    low limb  177 to 190  100s        1.88       20.00
    low tip          189  100s        0.57       10.00
    leader    178 to 191  100s        0.93       10.00

    Grade       Apples  Weight (kg)  Trays  Value
    100s            15         2.81   0.16  $5.15
    120s             0         0.00   0.00  $0.00
    undersized       0         0.00   0.00  $0.00
    Whole tree      15         2.81   0.16  $5.15

    Thinned only to the cluster maximum and the limbs' limits, it would be worth $0.00.

    """
  expect run_on_text(input) == CommandResult { stdout }
}

test "the example earns $19.33 with its leader and top stripped" with scenarios {
  var described = examples.young()
  for edit own in described.branches {
    if own.name is "leader" | "top" { own.keep = 0 }
  }

  expect audited_value(described) == 19.33
}

test "a keep of 0 on a bare trunk changes only the line after the grades" with scenarios {
  var described = examples.plain()
  described.branches[0].keep = 0
  expect_plan(
    described,
    plain_plan.replace("Thinned only", "With the fixed counts, and the rest thinned only"),
  )
}

test "a limb is stripped, if the fixed apples beyond it take its heavy load to its limit"
    with scenarios {
  var described = like_plain("Just borne", [
    branch("trunk", none, 0.0, [3], 30, diameter_mm: 50.0),
    branch("limb", "trunk", 0.0, [3], 0.044, diameter_mm: 16.0),
    fixed(branch("tip", "limb", 0.0, [3, 3], 5, diameter_mm: 16.0), 4),
  ])
  described.growth.fruitlet_grams = 10
  expect_plan(with_spread(described, 0.1), """
    Thinning plan: Just borne

    Branch      Apples  Keep  Pull  What to do
    trunk            3     2     1  Thin every cluster to 2. This does not cover its side branches.
    limb             3     0     3  Pull off every apple. This does not cover its side branches.
    tip              6     4     2  Thin every cluster to 2.
    Whole tree      12     6     6

    Expected at harvest

    Branch  Size (g)  Grade       Load (kg)  Heavy (kg)  Limit (kg)
    trunk         10  undersized       0.06        0.06       30.00
    limb           -  -                0.04        0.04        0.04
    tip           10  undersized       0.04        0.04        5.00

    Grade       Apples  Weight (kg)  Trays  Value
    80s           0.00         0.00   0.00  $0.00
    100s          0.00         0.00   0.00  $0.00
    120s          0.00         0.00   0.00  $0.00
    150s          0.00         0.00   0.00  $0.00
    undersized    6.00         0.06   0.00  $0.00
    Whole tree    6.00         0.06   0.00  $0.00

    With the fixed counts, no thinning was found that makes this crop worth anything.

    """)
}

test "a keep that's too large names the branch, and a negative one names the field" with scenarios {
  input = json.encode(three_limbs("Miscounted", [none, 11, none]))
  expect run_on_text(input) == refusal(`branch "low tip" has a keep of 11, but starts with only 10`)
  expect run_on_text(input.replace(`"keep":11`, `"keep":-1`))
    == refusal(`line 1: "branches[2].keep": must be at least 0`)
}

test "a keep that's over the cluster maximum is refused, though the branch has the apples"
    with scenarios {
  described = like_plain("Over the maximum", [
    bare_trunk(30),
    fixed(branch("north", "trunk", 0.5, [5, 1, 3], 10, diameter_mm: 16.0), 6),
  ])
  expect run_on(described)
    == refusal(`branch "north" has a keep of 6, but max_per_cluster allows it only 5`)
}
