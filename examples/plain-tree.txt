Thinning plan: Young Royal Gala

Branch      Apples  Keep  Pull  What to do
trunk            0     0     0  No fruit.
north           56    23    33  Leave 2 on each of 9 clusters. Thin the rest to 1. This does not cover its side branches.
north tip       25     4    21  Leave 1 on each of 4 clusters. Strip the rest.
south           50    13    37  Leave 1 on each of 13 clusters. Strip the rest.
leader          25     2    23  Leave 1 on each of 2 clusters. Strip the rest. This does not cover its side branches.
east            48    15    33  Leave 2 on each of 3 clusters. Thin the rest to 1.
top             40    14    26  Leave 2 on each of 5 clusters. Thin the rest to 1.
Whole tree     244    71   173

Expected at harvest

Branch       Size (g)  Grade  Load (kg)  Limit (kg)
trunk               -  -          12.46       40.00
north      170 to 182  100s        4.74        7.00
north tip         189  100s        0.76        0.80
south             171  100s        2.23        4.00
leader            191  100s        5.49       14.00
east       170 to 182  100s        2.67        4.00
top        170 to 183  100s        2.44        2.50

Grade       Apples  Weight (kg)  Trays   Value
80s              0         0.00   0.00   $0.00
100s            71        12.46   0.69  $22.84
120s             0         0.00   0.00   $0.00
150s             0         0.00   0.00   $0.00
undersized       0         0.00   0.00   $0.00
Whole tree      71        12.46   0.69  $22.84

Thinned only to the cluster maximum and the limbs' limits, it would be worth $9.31.
