Thinning plan: Small tree

Branch      Apples  Keep  Pull  What to do
trunk            0     0     0  No fruit.
north           32    10    22  Leave 2 on each of 2 clusters. Thin the rest to 1.
south           21     4    17  Leave 1 on each of 4 clusters. Strip the rest.
Whole tree      53    14    39

Expected at harvest

Branch    Size (g)  Grade  Load (kg)  Limit (kg)
trunk            -  -           2.62       20.00
north   175 to 188  100s        1.83        5.00
south          196  100s        0.79        0.80

Grade       Apples  Weight (kg)  Trays  Value
100s            14         2.62   0.15  $4.80
120s             0         0.00   0.00  $0.00
undersized       0         0.00   0.00  $0.00
Whole tree      14         2.62   0.15  $4.80

Thinned only to the cluster maximum and the limbs' limits, it would be worth $1.31.
