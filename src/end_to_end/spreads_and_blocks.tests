// Whole reports for trees with a `size_spread`, or with a block of `trees`.
import json
import server/scenarios
import /src/examples { like_plain }
import /src/grades { Grade }
import /src/main { expect_plan, refusal, run_on_text }
import /src/orchard { bare_trunk, branch, with_spread }
import /src/tree { Description }

fn one_limb(name: Str) -> Description {
  like_plain(name, [
    bare_trunk(20),
    branch("north", "trunk", 0.5, [5, 4, 5, 3, 4, 5, 2, 4], 10, diameter_mm: 16.0),
  ])
}

test "a block's full trays are printed after the one tree's plan" with scenarios {
  expect_plan(Description { ..one_limb("No spread"), trees: 1_200 }, """
    Thinning plan: No spread

    Branch      Apples  Keep  Pull  What to do
    trunk            0     0     0  No fruit.
    north           32    11    21  Leave 2 on each of 3 clusters. Thin the rest to 1.
    Whole tree      32    11    21

    Expected at harvest

    Branch    Size (g)  Grade  Load (kg)  Limit (kg)
    trunk            -  -           1.94       20.00
    north   170 to 182  100s        1.94       10.00

    Grade       Apples  Weight (kg)  Trays  Value
    80s              0         0.00   0.00  $0.00
    100s            11         1.94   0.11  $3.55
    120s             0         0.00   0.00  $0.00
    150s             0         0.00   0.00  $0.00
    undersized       0         0.00   0.00  $0.00
    Whole tree      11         1.94   0.11  $3.55

    Thinned only to the cluster maximum and the limbs' limits, it would be worth $1.68.

    Trees in the block: 1200

    Grade        Full trays     Value
    80s                   0     $0.00
    100s                129  $4257.00
    120s                  0     $0.00
    150s                  0     $0.00
    Whole block         129  $4257.00

    """)
}

test "a spread of sizes fills every grade, and adds the heavy loads" with scenarios {
  expect_plan(with_spread(one_limb("One limb"), 0.15), """
    Thinning plan: One limb

    Branch      Apples  Keep  Pull  What to do
    trunk            0     0     0  No fruit.
    north           32    10    22  Leave 2 on each of 2 clusters. Thin the rest to 1.
    Whole tree      32    10    22

    Expected at harvest

    Branch    Size (g)  Grade  Load (kg)  Heavy (kg)  Limit (kg)
    trunk            -  -           1.87        2.04       20.00
    north   178 to 191  100s        1.87        2.04       10.00

    Grade       Apples  Weight (kg)  Trays  Value
    80s           2.07         0.47   0.03  $0.91
    100s          5.11         0.97   0.05  $1.77
    120s          2.32         0.37   0.02  $0.50
    150s          0.48         0.06   0.00  $0.05
    undersized    0.02         0.00   0.00  $0.00
    Whole tree   10.00         1.87   0.10  $3.23

    Thinned only to the cluster maximum and the limbs' limits, it would be worth $2.16.

    """)
}

test "weak wood is thinned until its heavy load is within its limit" with scenarios {
  described = like_plain(
    "Weak wood",
    [
      bare_trunk(20),
      branch("limb", "trunk", 0.4, [3, 4, 2, 5, 3, 4, 3], 2.05, diameter_mm: 8.0),
      branch("tip", "limb", 0.3, [4, 3, 5, 2, 3], 0.95, diameter_mm: 4.0),
    ],
    max_per_cluster: 1,
  )
  expect_plan(with_spread(described, 0.2), """
    Thinning plan: Weak wood

    Branch      Apples  Keep  Pull  What to do
    trunk            0     0     0  No fruit.
    limb            24     7    17  Thin every cluster to 1. This does not cover its side branches.
    tip             17     1    16  Leave 1 on 1 cluster. Strip the rest.
    Whole tree      41     8    33

    Expected at harvest

    Branch  Size (g)  Grade  Load (kg)  Heavy (kg)  Limit (kg)
    trunk          -  -           1.78        2.03       20.00
    limb         218  80s         1.78        2.03        2.05
    tip          246  80s         0.25        0.35        0.95

    Grade       Apples  Weight (kg)  Trays  Value
    80s           4.83         1.21   0.07  $2.36
    100s          2.19         0.42   0.02  $0.77
    120s          0.72         0.11   0.01  $0.15
    150s          0.22         0.03   0.00  $0.02
    undersized    0.04         0.00   0.00  $0.00
    Whole tree    8.00         1.78   0.10  $3.31

    Thinned only to the cluster maximum and the limbs' limits, it would be worth $3.15.

    """)
}

test "apples that average undersized earn on the shares that pass full size" with scenarios {
  var described = like_plain(
    "Small variety",
    [bare_trunk(20), branch("north", "trunk", 0.31, [3, 4, 2, 5, 3, 4], 10, diameter_mm: 16.0)],
    max_per_cluster: 1,
  )
  described.growth.full_size_grams = 108
  expect_plan(with_spread(described, 0.3), """
    Thinning plan: Small variety

    Branch      Apples  Keep  Pull  What to do
    trunk            0     0     0  No fruit.
    north           21     6    15  Thin every cluster to 1.
    Whole tree      21     6    15

    Expected at harvest

    Branch  Size (g)  Grade       Load (kg)  Heavy (kg)  Limit (kg)
    trunk          -  -                0.61        0.77       20.00
    north        102  undersized       0.61        0.77       10.00

    Grade       Apples  Weight (kg)  Trays  Value
    80s           0.00         0.00   0.00  $0.00
    100s          0.08         0.01   0.00  $0.02
    120s          0.58         0.09   0.00  $0.12
    150s          1.76         0.22   0.01  $0.17
    undersized    3.59         0.30   0.00  $0.00
    Whole tree    6.00         0.61   0.02  $0.31

    Thinned only to the cluster maximum and the limbs' limits, it would be worth $0.31.

    """)
}

test "a crop with no share in any grade is worthless, and still has its block" with scenarios {
  var described = like_plain(
    "Crab apples",
    [bare_trunk(20), branch("north", "trunk", 0.3, [3, 4, 2, 5, 3, 4], 0.31, diameter_mm: 16.0)],
    max_per_cluster: 1,
  )
  described.growth.full_size_grams = 80
  described.trees = 500
  expect_plan(with_spread(described, 0.1), """
    Thinning plan: Crab apples

    Branch      Apples  Keep  Pull  What to do
    trunk            0     0     0  No fruit.
    north           21     3    18  Leave 1 on each of 3 clusters. Strip the rest.
    Whole tree      21     3    18

    Expected at harvest

    Branch  Size (g)  Grade       Load (kg)  Heavy (kg)  Limit (kg)
    trunk          -  -                0.24        0.26       20.00
    north         78  undersized       0.24        0.26        0.31

    Grade       Apples  Weight (kg)  Trays  Value
    80s           0.00         0.00   0.00  $0.00
    100s          0.00         0.00   0.00  $0.00
    120s          0.00         0.00   0.00  $0.00
    150s          0.00         0.00   0.00  $0.00
    undersized    3.00         0.24   0.00  $0.00
    Whole tree    3.00         0.24   0.00  $0.00

    No thinning was found that makes this crop worth anything.

    Trees in the block: 500

    Grade        Full trays  Value
    80s                   0  $0.00
    100s                  0  $0.00
    120s                  0  $0.00
    150s                  0  $0.00
    Whole block           0  $0.00

    """)
}

test "a block with a spread of sizes sells trays of every grade, even a marked-down one"
    with scenarios {
  var described = like_plain("Marked down", [
    bare_trunk(20),
    branch("north", "trunk", 0.55, [5, 4, 1, 3, 4], 10, diameter_mm: 6.0),
    branch("south", "trunk", 0.25, [3, 4, 2, 5, 3, 4], 10, diameter_mm: 5.0),
  ])
  described.grades.push(Grade { name: "juice", from_grams: 250, price_per_tray: 4.25 })
  described.tray_kg = 17.5
  described.trees = 2_000
  expect_plan(with_spread(described, 0.125), """
    Thinning plan: Marked down

    Branch      Apples  Keep  Pull  What to do
    trunk            0     0     0  No fruit.
    north           17     9     8  Thin every cluster to 2.
    south           21     6    15  Thin every cluster to 1.
    Whole tree      38    15    23

    Expected at harvest

    Branch    Size (g)  Grade        Load (kg)  Heavy (kg)  Limit (kg)
    trunk            -  -                 2.84        3.03       20.00
    north   195 to 210  100s to 80s       1.77        1.92       10.00
    south          178  100s              1.07        1.18       10.00

    Grade       Apples  Weight (kg)  Trays  Value
    juice         0.16         0.04   0.00  $0.01
    80s           3.01         0.67   0.04  $1.35
    100s          8.47         1.61   0.09  $3.03
    120s          3.03         0.48   0.03  $0.67
    150s          0.33         0.04   0.00  $0.04
    undersized    0.00         0.00   0.00  $0.00
    Whole tree   15.00         2.84   0.16  $5.09

    Thinned only to the cluster maximum and the limbs' limits, it would be worth $3.74.

    Trees in the block: 2000

    Grade        Full trays      Value
    juice                 4     $17.00
    80s                  76   $2660.00
    100s                183   $6039.00
    120s                 54   $1323.00
    150s                  5     $70.00
    Whole block         322  $10109.00

    """)
}

test "a block of no trees is refused" with scenarios {
  input = json.encode(Description { ..one_limb("No spread"), trees: 1_200 }).replace("1200", "0")
  expect run_on_text(input) == refusal(`line 1: "trees": must be 1 to 1000000`)
}

test "a spread above 0.3 is refused" with scenarios {
  input = json.encode(with_spread(one_limb("One limb"), 0.299)).replace("0.299", "0.301")
  expect run_on_text(input) == refusal(`line 1: "growth.size_spread": must be 0 to 0.3`)
}
