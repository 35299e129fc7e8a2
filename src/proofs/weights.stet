// Why the sugar levels that were solved before the apples grew still hold for the ripe crop.
part of crop

// A pool depends on how many apples each cluster keeps, and not on their weights.
proof fn same_pool(tree: Tree, at: Size, one: [Cluster], other: [Cluster]) {
  require at < tree.branches.size
  require one.map(cluster => cluster.kept) == other.map(cluster => cluster.kept)
  claim identical(pool(tree, at, one), pool(tree, at, other))

  same_draw(tree.growth, one, other)
}

proof fn same_draw(growth: Growth, one: [Cluster], other: [Cluster]) {
  require one.size == other.size, every at, cluster in one { cluster.kept == other[at].kept }
  claim identical(
    one.sum(cluster => F64(cluster.kept) * vigor(growth, cluster.kept)),
    other.sum(cluster => F64(cluster.kept) * vigor(growth, cluster.kept)),
  )

  if one.size > 0 {
    same_draw(growth, one[..one.size - 1], other[..other.size - 1])
  }
}
