// Whole reports for small trees, with each kind of instruction and where it stops.
import server/scenarios
import /src/examples { like_plain }
import /src/main { expect_plan }
import /src/orchard { bare_trunk, branch }
import /src/tree { Branch }

test "a limb that's stripped says that its side branch isn't" with scenarios {
  described = like_plain(
    "Shaded limb",
    [
      bare_trunk(20),
      branch("low limb", "trunk", 0.0, [3, 4], 10, diameter_mm: 5.0),
      branch("low tip", "low limb", 0.3, [4, 3, 5, 2, 3], 5, diameter_mm: 2.0),
    ],
    max_per_cluster: 1,
    sold: :middle_grades,
  )
  expect_plan(described, """
    Thinning plan: Shaded limb

    Branch      Apples  Keep  Pull  What to do
    trunk            0     0     0  No fruit.
    low limb         7     0     7  Pull off every apple. This does not cover its side branches.
    low tip         17     5    12  Thin every cluster to 1.
    Whole tree      24     5    19

    Expected at harvest

    Branch    Size (g)  Grade  Load (kg)  Limit (kg)
    trunk            -  -           1.03       20.00
    low limb         -  -           1.03       10.00
    low tip        206  100s        1.03        5.00

    Grade       Apples  Weight (kg)  Trays  Value
    100s             5         1.03   0.06  $1.90
    120s             0         0.00   0.00  $0.00
    undersized       0         0.00   0.00  $0.00
    Whole tree       5         1.03   0.06  $1.90

    Thinned only to the cluster maximum and the limbs' limits, it would be worth $1.86.

    """)
}

test "a trunk that's left as it is says where that stops, even past a bare limb" with scenarios {
  described = like_plain(
    "Through a bare limb",
    [
      branch("trunk", none, 0.3, [1, 1], 20, diameter_mm: 50.0),
      branch("leader", "trunk", 0.1, [], 10, diameter_mm: 16.0),
      branch("top", "leader", 0.3, [4, 3, 5], 5, diameter_mm: 16.0),
    ],
    sold: :middle_grades,
  )
  expect_plan(described, """
    Thinning plan: Through a bare limb

    Branch      Apples  Keep  Pull  What to do
    trunk            2     2     0  Leave it as it is. This does not cover its side branches.
    leader           0     0     0  No fruit.
    top             12     6     6  Thin every cluster to 2.
    Whole tree      14     8     6

    Expected at harvest

    Branch  Size (g)  Grade  Load (kg)  Limit (kg)
    trunk        237  100s        1.77       20.00
    leader         -  -           1.30       10.00
    top          216  100s        1.30        5.00

    Grade       Apples  Weight (kg)  Trays  Value
    100s             8         1.77   0.10  $3.25
    120s             0         0.00   0.00  $0.00
    undersized       0         0.00   0.00  $0.00
    Whole tree       8         1.77   0.10  $3.25

    Thinned only to the cluster maximum and the limbs' limits, it would be worth $3.25.

    """)
}

test "bare side shoots aren't mentioned, and a grade may share a branch's name" with scenarios {
  var described = like_plain(
    "Bare side shoots",
    [
      bare_trunk(20),
      branch("north", "trunk", 0.3, [3, 4, 2], 10, diameter_mm: 16.0),
      branch("north shoot", "north", 0.1, [], 1, diameter_mm: 16.0),
      branch("north twig", "north shoot", 0.05, [], 1, diameter_mm: 16.0),
      branch("south", "trunk", 0.3, [5, 2], 10, diameter_mm: 16.0),
    ],
    max_per_cluster: 1,
    sold: :middle_grades,
  )
  described.grades[1].name = "North"
  expect_plan(described, """
    Thinning plan: Bare side shoots

    Branch       Apples  Keep  Pull  What to do
    trunk             0     0     0  No fruit.
    north             9     3     6  Thin every cluster to 1.
    north shoot       0     0     0  No fruit.
    north twig        0     0     0  No fruit.
    south             7     2     5  Thin every cluster to 1.
    Whole tree       16     5    11

    Expected at harvest

    Branch       Size (g)  Grade  Load (kg)  Limit (kg)
    trunk               -  -           1.24       20.00
    north             247  North       0.74       10.00
    north shoot         -  -           0.00        1.00
    north twig          -  -           0.00        1.00
    south             247  North       0.50       10.00

    Grade       Apples  Weight (kg)  Trays  Value
    North            5         1.24   0.07  $2.27
    120s             0         0.00   0.00  $0.00
    undersized       0         0.00   0.00  $0.00
    Whole tree       5         1.24   0.07  $2.27

    Thinned only to the cluster maximum and the limbs' limits, it would be worth $2.27.

    """)
}

test "each limb with apples beyond it says where its instruction stops" with scenarios {
  described = like_plain(
    "Three deep",
    [
      branch("trunk", none, 0.12, [4, 3, 5, 4], 20, diameter_mm: 50.0),
      branch("east", "trunk", 0.25, [5, 4, 3], 10, diameter_mm: 8.0),
      branch("west", "trunk", 0.2, [2, 3], 10, diameter_mm: 8.0),
      branch("east tip", "EAST", 0.1, [4, 4], 0.3, diameter_mm: 5.0),
    ],
    sold: :middle_grades,
  )
  expect_plan(described, """
    Thinning plan: Three deep

    Branch      Apples  Keep  Pull  What to do
    trunk           16     4    12  Thin every cluster to 1. This does not cover its side branches.
    east            12     5     7  Leave 2 on each of 2 clusters. Thin the rest to 1. This does not cover its side branches.
    west             5     4     1  Thin every cluster to 2.
    east tip         8     1     7  Leave 1 on 1 cluster. Strip the rest.
    Whole tree      41    14    27

    Expected at harvest

    Branch      Size (g)  Grade  Load (kg)  Limit (kg)
    trunk            176  100s        2.51       20.00
    east      178 to 191  100s        1.12       10.00
    west             172  100s        0.69       10.00
    east tip         212  100s        0.21        0.30

    Grade       Apples  Weight (kg)  Trays  Value
    100s            14         2.51   0.14  $4.61
    120s             0         0.00   0.00  $0.00
    undersized       0         0.00   0.00  $0.00
    Whole tree      14         2.51   0.14  $4.61

    Thinned only to the cluster maximum and the limbs' limits, it would be worth $2.50.

    """)
}

test "the manager's own growth figures and a maximum of 3 are planned with" with scenarios {
  var described = like_plain(
    "Own figures",
    [
      bare_trunk(30),
      branch("north", "trunk", 0.95, [5, 4, 3, 5, 2], 10, diameter_mm: 10.0),
      Branch {
        ..branch("south", "trunk", 0.7, [4, 4, 1, 3], 1.5, diameter_mm: 8.0),
        sunlight: 0.6,
      },
    ],
    max_per_cluster: 3,
  )
  described.growth.sugar_fraction = 0.18
  described.growth.half_saturation = 0.2
  described.growth.cluster_crowding = 0.05
  described.growth.wood_conductance = 4.0
  expect_plan(described, """
    Thinning plan: Own figures

    Branch      Apples  Keep  Pull  What to do
    trunk            0     0     0  No fruit.
    north           19    14     5  Thin every cluster to 3.
    south           12     7     5  Thin every cluster to 2.
    Whole tree      31    21    10

    Expected at harvest

    Branch    Size (g)  Grade  Load (kg)  Limit (kg)
    trunk            -  -           3.72       30.00
    north   177 to 184  100s        2.49       10.00
    south   174 to 182  100s        1.23        1.50

    Grade       Apples  Weight (kg)  Trays  Value
    80s              0         0.00   0.00  $0.00
    100s            21         3.72   0.21  $6.82
    120s             0         0.00   0.00  $0.00
    150s             0         0.00   0.00  $0.00
    undersized       0         0.00   0.00  $0.00
    Whole tree      21         3.72   0.21  $6.82

    Thinned only to the cluster maximum and the limbs' limits, it would be worth $6.48.

    """)
}

test "a maximum of 0 strips the whole tree" with scenarios {
  described = like_plain(
    "No crop this year",
    [
      branch("trunk", none, 0.1, [2], 30, diameter_mm: 50.0),
      branch("north", "trunk", 0.5, [5, 4, 3], 10, diameter_mm: 16.0),
    ],
    max_per_cluster: 0,
  )
  expect_plan(described, """
    Thinning plan: No crop this year

    Branch      Apples  Keep  Pull  What to do
    trunk            2     0     2  Pull off every apple. This does not cover its side branches.
    north           12     0    12  Pull off every apple.
    Whole tree      14     0    14

    Expected at harvest

    Branch  Size (g)  Grade  Load (kg)  Limit (kg)
    trunk          -  -           0.00       30.00
    north          -  -           0.00       10.00

    Grade       Apples  Weight (kg)  Trays  Value
    80s              0         0.00   0.00  $0.00
    100s             0         0.00   0.00  $0.00
    120s             0         0.00   0.00  $0.00
    150s             0         0.00   0.00  $0.00
    undersized       0         0.00   0.00  $0.00
    Whole tree       0         0.00   0.00  $0.00

    No thinning was found that makes this crop worth anything.

    """)
}
