import ./orchard { branch, describe, with_spread }

// With no leaves, each apple stays at 10 g.
test "a margin counts the apples on a limb and beyond it, and no others" {
  tree = Tree(
    with_spread(
      describe([
        branch("trunk", none, 0.0, []),
        branch("north", "trunk", 0.0, [2, 2, 1]),
        branch("south", "trunk", 0.0, [2, 2, 2, 1]),
        branch("tip", "north", 0.0, [2, 2]),
        branch("bare", "tip", 0.0, []),
      ]),
      0.15,
    )
  )

  // Each margin is 3 g times the square root of the number of apples.
  expect loads(tree, Crop.fullest(tree)) == [172, 99, 77.937, 46, 0]
}

test "a square root is rounded down, even one that a float would round up" {
  root = each(1, 2, 3_037_000_500, 1_000_000_000_000_001)
  square = i128(root) * root
  expect square_root(square) == root and square_root(square - 1) == root - 1
}
