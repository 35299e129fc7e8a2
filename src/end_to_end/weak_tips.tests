// Heavy crops with a `keep` on a weak tip, which need the search with two counts.
import server/scenarios
import /src/examples { like_plain }
import /src/main { audited_value, expect_plan }
import /src/orchard { fixed, with_spread }
import /src/scaffolds { laterals, scaffold, strong_trunk, tip }
import /src/tree { Branch, Description }

test "a scaffold is left crowded to hold a weak tip back, so that the rest can pay" with scenarios {
  west = [scaffold("west", 20.0, 40, leaf_m2: 0.8, clusters: 50), tip(0.8)]
  east = [scaffold("east", 20.0, 60)] + laterals("east", 4, 0.28, 30)
  described = like_plain("Large fruit only", [strong_trunk()] + west + east, sold: :large_grades)
  expect_plan(described, """
    Thinning plan: Large fruit only

    Branch      Apples  Keep  Pull  What to do
    trunk            0     0     0  No fruit.
    west           150    97    53  Leave 2 on each of 47 clusters. Thin the rest to 1. This does not cover its side branches.
    tip             30    10    20  Thin every cluster to 1.
    east             0     0     0  No fruit.
    east 1          90     5    85  Leave 1 on each of 5 clusters. Strip the rest.
    east 2          90     5    85  Leave 1 on each of 5 clusters. Strip the rest.
    east 3          90     5    85  Leave 1 on each of 5 clusters. Strip the rest.
    east 4          90     5    85  Leave 1 on each of 5 clusters. Strip the rest.
    Whole tree     540   127   413

    Expected at harvest

    Branch  Size (g)  Grade       Load (kg)  Limit (kg)
    trunk          -  -                9.92      200.00
    west    58 to 62  undersized       6.48       40.00
    tip           79  undersized       0.80        0.80
    east           -  -                3.43       60.00
    east 1       171  100s             0.86       20.00
    east 2       171  100s             0.86       20.00
    east 3       171  100s             0.86       20.00
    east 4       171  100s             0.86       20.00

    Grade       Apples  Weight (kg)  Trays  Value
    80s              0         0.00   0.00  $0.00
    100s            20         3.43   0.19  $6.30
    undersized     107         6.48   0.00  $0.00
    Whole tree     127         9.92   0.19  $6.30

    With the fixed counts, and the rest thinned only to the cluster maximum and the limbs' limits, it would be worth $0.00.

    """)
}

test "beside a weak tip's scaffold, two laterals are thinned into a better grade" with scenarios {
  west = [scaffold("west", 15.0, 40, leaf_m2: 1.0, clusters: 50), tip(0.8)]
  east = [scaffold("east", 15.0, 60)] + laterals("east", 2, 0.5, 20, diameter_mm: 12.0)
  expect_plan(like_plain("Two laterals", [strong_trunk()] + west + east), """
    Thinning plan: Two laterals

    Branch      Apples  Keep  Pull  What to do
    trunk            0     0     0  No fruit.
    west           150   100    50  Thin every cluster to 2. This does not cover its side branches.
    tip             30    10    20  Thin every cluster to 1.
    east             0     0     0  No fruit.
    east 1          60    14    46  Leave 1 on each of 14 clusters. Strip the rest.
    east 2          60    14    46  Leave 1 on each of 14 clusters. Strip the rest.
    Whole tree     300   138   162

    Expected at harvest

    Branch  Size (g)  Grade       Load (kg)  Limit (kg)
    trunk          -  -               10.66      200.00
    west          58  undersized       6.68       40.00
    tip           79  undersized       0.80        0.80
    east           -  -                3.99       60.00
    east 1       142  120s             1.99       20.00
    east 2       142  120s             1.99       20.00

    Grade       Apples  Weight (kg)  Trays  Value
    80s              0         0.00   0.00  $0.00
    100s             0         0.00   0.00  $0.00
    120s            28         3.99   0.22  $5.43
    150s             0         0.00   0.00  $0.00
    undersized     110         6.68   0.00  $0.00
    Whole tree     138        10.66   0.22  $5.43

    With the fixed counts, and the rest thinned only to the cluster maximum and the limbs' limits, it would be worth $0.00.

    """)
}

test "a weak tip's scaffold keeps only as many apples as it takes to hold the tip back"
    with scenarios {
  west = [scaffold("west", 20.0, 40, leaf_m2: 1.2, clusters: 50), tip(0.9)]
  east = [scaffold("east", 20.0, 60)] + laterals("east", 3, 0.5, 30)
  expect_plan(like_plain("Three laterals", [strong_trunk()] + west + east), """
    Thinning plan: Three laterals

    Branch      Apples  Keep  Pull  What to do
    trunk            0     0     0  No fruit.
    west           150    86    64  Leave 2 on each of 36 clusters. Thin the rest to 1. This does not cover its side branches.
    tip             30    10    20  Thin every cluster to 1.
    east             0     0     0  No fruit.
    east 1          90    10    80  Leave 1 on each of 10 clusters. Strip the rest.
    east 2          90    10    80  Leave 1 on each of 10 clusters. Strip the rest.
    east 3          90    10    80  Leave 1 on each of 10 clusters. Strip the rest.
    Whole tree     450   126   324

    Expected at harvest

    Branch  Size (g)  Grade       Load (kg)  Limit (kg)
    trunk          -  -               12.95      200.00
    west    79 to 85  undersized       7.82       40.00
    tip           89  undersized       0.90        0.90
    east           -  -                5.13       60.00
    east 1       170  100s             1.71       20.00
    east 2       170  100s             1.71       20.00
    east 3       170  100s             1.71       20.00

    Grade       Apples  Weight (kg)  Trays  Value
    80s              0         0.00   0.00  $0.00
    100s            30         5.13   0.28  $9.40
    120s             0         0.00   0.00  $0.00
    150s             0         0.00   0.00  $0.00
    undersized      96         7.82   0.00  $0.00
    Whole tree     126        12.95   0.28  $9.40

    With the fixed counts, and the rest thinned only to the cluster maximum and the limbs' limits, it would be worth $0.00.

    """)
}

test "with ten laterals a side, a crop that can pay around a weak tip isn't called worthless"
    with scenarios {
  sides =
    ["west", "east"].flat_map(side => [scaffold(side, 20.0, 100)] + laterals(side, 10, 0.4, 30))
  described =
    like_plain("Ten laterals a side", [strong_trunk()] + sides + [tip(0.9)], sold: :large_grades)
  expect audited_value(scaffolds.with_all_fixed(described, 60, 8)) == 26.30
  expect audited_value(described) >= 26.30
}

test "with four laterals a side, fixing only the tip earns as much as fixing every count"
    with scenarios {
  sides = ["west", "east"].flat_map(side => {
    [scaffold(side, 15.0, 50)] + laterals(side, 4, 0.6, 40, max_load_kg: 10)
  })

  described = like_plain("Four laterals a side", [strong_trunk()] + sides + [tip(0.8)])
  expect audited_value(scaffolds.with_all_fixed(described, 80, 13)) == 16.43
  expect audited_value(described) >= 16.43
}

test "with weak tips on two scaffolds, both are left crowded so that a third can pay"
    with scenarios {
  sides = ["west", "east", "south"].flat_map(side => {
    [scaffold(side, 20.0, 100)] + laterals(side, 6, 0.4, 30)
  })

  tips = [tip(0.8), Branch { ..tip(0.8), name: "second tip", grows_from: "east" }]
  described = like_plain("Two weak tips", [strong_trunk()] + sides + tips, sold: :large_grades)
  crowded =
    described.branches.map(own => if own.name.starts_with("east ") { fixed(own, 60) } else { own })
  known = scaffolds.with_all_fixed(Description { ..described, branches: crowded }, 60, 8)
  expect audited_value(known) == 15.02
  expect audited_value(described) >= 15.02
}

test "a fixed count isn't refused, though the tip and the trunk can only just bear it together"
    with scenarios {
  sides = ["west", "east", "south"].flat_map(side => {
    [scaffold(side, 25.0, 100)] + laterals(side, 10, 1.6, 40)
  })

  described = with_spread(like_plain("Three sides", [strong_trunk()] + sides + [tip(1.1)]), 0.1)
  expect audited_value(scaffolds.with_all_fixed(described, 80, 32)) == 217.91
  expect audited_value(described) >= 217.91
}

// These counts are the ones that the search settles on today, and aren't known to be the very best.
test "where only a plan with two counts can be borne, a short search goes on from it"
    with scenarios {
  sides = ["west", "east", "south"].flat_map(side => {
    [scaffold(side, 25.0, 100)] + laterals(side, 10, 1.6, 40)
  })

  var described = like_plain("Three sides, tip alone", [strong_trunk()] + sides + [tip(1.1)])
  described.grades[3].price_per_tray = 36
  expect_plan(with_spread(described, 0.1), """
    Thinning plan: Three sides, tip alone

    Branch      Apples  Keep  Pull  What to do
    trunk            0     0     0  No fruit.
    west             0     0     0  No fruit.
    west 1         120    78    42  Leave 2 on each of 38 clusters. Thin the rest to 1.
    west 2         120    80    40  Thin every cluster to 2.
    west 3         120    80    40  Thin every cluster to 2.
    west 4         120    80    40  Thin every cluster to 2.
    west 5         120    79    41  Leave 2 on each of 39 clusters. Thin the rest to 1.
    west 6         120    80    40  Thin every cluster to 2.
    west 7         120    79    41  Leave 2 on each of 39 clusters. Thin the rest to 1.
    west 8         120    80    40  Thin every cluster to 2.
    west 9         120    80    40  Thin every cluster to 2.
    west 10        120    80    40  Thin every cluster to 2.
    east             0     0     0  No fruit.
    east 1         120    34    86  Leave 1 on each of 34 clusters. Strip the rest.
    east 2         120    33    87  Leave 1 on each of 33 clusters. Strip the rest.
    east 3         120    32    88  Leave 1 on each of 32 clusters. Strip the rest.
    east 4         120    32    88  Leave 1 on each of 32 clusters. Strip the rest.
    east 5         120    33    87  Leave 1 on each of 33 clusters. Strip the rest.
    east 6         120    33    87  Leave 1 on each of 33 clusters. Strip the rest.
    east 7         120    33    87  Leave 1 on each of 33 clusters. Strip the rest.
    east 8         120    31    89  Leave 1 on each of 31 clusters. Strip the rest.
    east 9         120    35    85  Leave 1 on each of 35 clusters. Strip the rest.
    east 10        120    31    89  Leave 1 on each of 31 clusters. Strip the rest.
    south            0     0     0  No fruit.
    south 1        120    34    86  Leave 1 on each of 34 clusters. Strip the rest.
    south 2        120    32    88  Leave 1 on each of 32 clusters. Strip the rest.
    south 3        120    31    89  Leave 1 on each of 31 clusters. Strip the rest.
    south 4        120    31    89  Leave 1 on each of 31 clusters. Strip the rest.
    south 5        120    32    88  Leave 1 on each of 32 clusters. Strip the rest.
    south 6        120    35    85  Leave 1 on each of 35 clusters. Strip the rest.
    south 7        120    33    87  Leave 1 on each of 33 clusters. Strip the rest.
    south 8        120    32    88  Leave 1 on each of 32 clusters. Strip the rest.
    south 9        120    30    90  Leave 1 on each of 30 clusters. Strip the rest.
    south 10       120    34    86  Leave 1 on each of 34 clusters. Strip the rest.
    tip             30    10    20  Thin every cluster to 1.
    Whole tree    3630  1457  2173

    Expected at harvest

    Branch     Size (g)  Grade       Load (kg)  Heavy (kg)  Limit (kg)
    trunk             -  -              198.75      199.84      200.00
    west              -  -               78.37       78.93      100.00
    west 1    98 to 105  undersized       7.67        7.85       20.00
    west 2           96  undersized       7.75        7.92       20.00
    west 3           96  undersized       7.75        7.92       20.00
    west 4           96  undersized       7.75        7.92       20.00
    west 5    97 to 104  undersized       7.71        7.89       20.00
    west 6           96  undersized       7.75        7.92       20.00
    west 7    97 to 104  undersized       7.71        7.89       20.00
    west 8           96  undersized       7.75        7.92       20.00
    west 9           96  undersized       7.75        7.92       20.00
    west 10          96  undersized       7.75        7.92       20.00
    east              -  -               60.32       60.99      100.00
    east 1          182  100s             6.22        6.43       20.00
    east 2          184  100s             6.08        6.29       20.00
    east 3          185  100s             5.93        6.14       20.00
    east 4          185  100s             5.93        6.14       20.00
    east 5          184  100s             6.08        6.29       20.00
    east 6          184  100s             6.08        6.29       20.00
    east 7          184  100s             6.08        6.29       20.00
    east 8          186  100s             5.78        5.99       20.00
    east 9          181  100s             6.36        6.58       20.00
    east 10         186  100s             5.78        5.99       20.00
    south             -  -               60.05       60.72      100.00
    south 1         183  100s             6.24        6.45       20.00
    south 2         185  100s             5.95        6.16       20.00
    south 3         187  100s             5.80        6.01       20.00
    south 4         187  100s             5.80        6.01       20.00
    south 5         185  100s             5.95        6.16       20.00
    south 6         182  100s             6.38        6.60       20.00
    south 7         184  100s             6.10        6.31       20.00
    south 8         185  100s             5.95        6.16       20.00
    south 9         188  100s             5.65        5.85       20.00
    south 10        183  100s             6.24        6.45       20.00
    tip             103  undersized       1.03        1.10        1.10

    Grade        Apples  Weight (kg)  Trays    Value
    80s           56.76        12.38   0.69   $24.77
    100s         457.31        86.12   4.78  $157.88
    120s         132.78        21.31   1.18   $29.00
    150s          80.53         9.30   0.52    $7.24
    undersized   729.62        69.63   0.00    $0.00
    Whole tree  1457.00       198.75   7.17  $218.89

    With the fixed counts, and the rest thinned only to the cluster maximum and the limbs' limits, it would be worth $218.36.

    """)
}
