// How the apples that a branch keeps are spread over its clusters.
import ./tree { ClusterSize, MaxPerCluster }

pub type Kept = Int where 0 <= it <= 1_000

// Returns the most apples that these clusters can keep.
pub fn capacity(clusters: [ClusterSize], limit: MaxPerCluster) -> Int {
  claim result == kept_at_level(clusters, limit)

  clusters.sum(size => min(size, limit))
}

// The apples that are left if every cluster is thinned to `level`.
pub spec fn kept_at_level(clusters: [ClusterSize], level: Int) -> Int {
  clusters.sum(size => min(size, level))
}

// No cluster keeps two more than another, unless that one keeps all that it has.
pub spec fn is_even(clusters: [ClusterSize], kept: [Kept]) -> Bool {
  kept.size == clusters.size and every at, fewer in kept {
    fewer == clusters[at] or every more in kept { more <= fewer + 1 }
  }
}

// Returns how many apples each cluster keeps, if the branch keeps `keep`. They're spread as evenly
// as they can be, since apples that share a cluster grow less, and an even rule is easy to follow.
pub fn spread(clusters: [ClusterSize], limit: MaxPerCluster, keep: Int) -> List<Kept> {
  require 0 <= keep <= capacity(clusters, limit)
  claim result.size == clusters.size
  claim result.sum() == keep
  claim is_even(clusters, result)

  // No cluster keeps more than the grower's maximum, or more than it has.
  claim every at, kept in result { kept <= limit and kept <= clusters[at] }

  // Find the highest level that every cluster can be thinned to.
  var level = 0
  while capacity(clusters, level) < keep and capacity(clusters, level + 1) <= keep {
    invariant 0 <= level <= limit and kept_at_level(clusters, level) <= keep

    level += 1
  }

  // The apples that are left over go one each to the first clusters that have more than that.
  var spare = keep - capacity(clusters, level), result = List<Kept>()
  for at, size in clusters {
    invariant result.sum() + spare + kept_at_level(clusters[at..], level) == keep
    invariant 0 <= spare <= clusters[at..].count(other => other > level)
    invariant result.size == at
      and every done, kept in result { min(clusters[done], level) <= kept <= level + 1 }

    if size > level and spare > 0 {
      result.push(level + 1)
      spare -= 1
    } else {
      result.push(min(size, level))
    }
  }

  result
}
