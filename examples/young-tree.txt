Thinning plan: Young Royal Gala

Branch      Apples  Keep  Pull  What to do
trunk            0     0     0  No fruit.
north           56    20    36  Leave 2 on each of 6 clusters. Thin the rest to 1.
north tip       25     4    21  Leave 1 on each of 4 clusters. Strip the rest.
south           50    12    38  Leave 1 on each of 12 clusters. Strip the rest.
leader          25    10    15  Leave 2 on each of 4 clusters. Thin the rest to 1.
east            48    12    36  Thin every cluster to 1.
top             40    12    28  Leave 2 on each of 3 clusters. Thin the rest to 1.
Whole tree     244    70   174
