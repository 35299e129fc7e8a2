test "singles come before doubles, and doubles before triples" {
  expect spread([5, 1, 3], 3, 0) == [0, 0, 0]
  expect spread([5, 1, 3], 3, 2) == [1, 1, 0]
  expect spread([5, 1, 3], 3, 4) == [2, 1, 1]
  expect spread([5, 1, 3], 3, 5) == [2, 1, 2]
  expect spread([5, 1, 3], 3, 7) == [3, 1, 3]
}

test "the grower's maximum may be nothing, or more than any cluster has" {
  expect capacity([5, 1], 0) == 0 and spread([5, 1], 0, 0) == [0, 0]
  expect spread([5, 1], Int.max_value(), 6) == [5, 1]
  expect spread([], 2, 0) == []
}

type Small = Int where 1 <= it <= 7

test "it's the same as dealing the apples out, one to a cluster in turn" (
  sizes: List<Small>,
  limit: Small,
  drawn: u16,
) {
  clusters: List<ClusterSize> = sizes.map(size => ClusterSize(size))
  keep = Int(drawn) % (capacity(clusters, limit) + 1)
  var dealt = List.filled(sizes.size, 0), left = keep
  for _ in 0..limit {
    for at, size in sizes {
      if left > 0 and dealt[at] < size {
        dealt[at] += 1
        left -= 1
      }
    }
  }

  expect spread(clusters, limit, keep).map(kept => Int(kept)) == dealt
}
