Thinning plan: Young Royal Gala

Branch      Apples  Keep  Pull  What to do
trunk            0     0     0  No fruit.
north           56    19    37  Leave 2 on each of 5 clusters. Thin the rest to 1. This does not cover its side branches.
north tip       25     3    22  Leave 1 on each of 3 clusters. Strip the rest.
south           50    11    39  Leave 1 on each of 11 clusters. Strip the rest.
leader          25     7    18  Leave 2 on 1 cluster. Thin the rest to 1. This does not cover its side branches.
east            48    12    36  Thin every cluster to 1.
top             40    11    29  Leave 2 on each of 2 clusters. Thin the rest to 1.
Whole tree     244    63   181

Expected at harvest

Branch       Size (g)  Grade  Load (kg)  Heavy (kg)  Limit (kg)
trunk               -  -          11.94       12.39       40.00
north      180 to 194  100s        4.17        4.44        7.00
north tip         202  100s        0.61        0.71        0.80
south             184  100s        2.03        2.21        4.00
leader     181 to 195  100s        5.74        6.05       14.00
east              192  100s        2.31        2.51        4.00
top        180 to 194  100s        2.08        2.27        2.50

Grade       Apples  Weight (kg)  Trays   Value
80s          15.06         3.42   0.19   $6.65
100s         32.04         6.08   0.34  $11.15
120s         13.24         2.09   0.12   $2.84
150s          2.57         0.33   0.02   $0.26
undersized    0.09         0.01   0.00   $0.00
Whole tree   63.00        11.94   0.66  $20.91

Thinned only to the cluster maximum and the limbs' limits, it would be worth $11.69.

Trees in the block: 2000

Grade        Full trays      Value
80s                 380  $13300.00
100s                675  $22275.00
120s                232   $5684.00
150s                 37    $518.00
Whole block        1324  $41777.00
