Thinning plan: Young Royal Gala

Branch      Apples  Keep  Pull  What to do
trunk            0     0     0  No fruit.
north           56    20    36  Leave 2 on each of 6 clusters. Thin the rest to 1.
north tip       25     4    21  Leave 1 on each of 4 clusters. Strip the rest.
south           50    12    38  Leave 1 on each of 12 clusters. Strip the rest.
leader          25    10    15  Leave 2 on each of 4 clusters. Thin the rest to 1.
east            48    12    36  Thin every cluster to 1.
top             40    12    28  Leave 2 on each of 3 clusters. Thin the rest to 1.
Whole tree     244    70   174

Expected at harvest

Branch       Size (g)  Grade  Load (kg)  Limit (kg)
trunk               -  -          12.45       40.00
north      171 to 184  100s        4.30        7.00
north tip         190  100s        0.76        0.80
south             172  100s        2.07        4.00
leader     171 to 184  100s        6.09       14.00
east              184  100s        2.22        4.00
top        171 to 183  100s        2.13        2.50

Grade       Apples  Weight (kg)  Trays   Value
80s              0         0.00   0.00   $0.00
100s            70        12.45   0.69  $22.83
120s             0         0.00   0.00   $0.00
150s             0         0.00   0.00   $0.00
undersized       0         0.00   0.00   $0.00
Whole tree      70        12.45   0.69  $22.83

Thinned only to the cluster maximum and the limbs' limits, it would be worth $9.31.
