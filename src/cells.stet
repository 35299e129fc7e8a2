// What a reader finds in the cells of each kind of row. The report's claims are in these terms.
part of report

// The instruction says where it stops just when there are apples both on the branch and beyond it.
spec fn tells_work(row: [Text], branch: Branch, own: BranchCrop, has_side_fruit: Bool) -> Bool {
  ending = if branch.clusters.sum() > 0 and has_side_fruit {
    " This does not cover its side branches."
  } else {
    ""
  }

  row is [name, apples, keep, pull, words]
    and name == branch.name
    and parsed_int(apples) == branch.clusters.sum()
    and parsed_int(keep) == own.kept
    and parsed_int(pull) == own.pulled
    and any told: instruction.Instruction {
      instruction.leads_to(told, branch.clusters, own)
        and words.bytes == instruction.words(told).bytes + ending.bytes
    }
}

// The heavy load has a cell just when there's a spread of sizes.
spec fn tells_load(row: [Text], tree: Tree, chosen: Crop, at: Size) -> Bool {
  has_spread = tree.growth.size_spread > 0
  row.size == (if has_spread { 6 } else { 5 })
    and tree.branches.get(at) is some(branch)
    and chosen.loads.get(at) is some(load)
    and row[0] == branch.name
    and shows_ratio(row[3], load.units, 1_000_000)
    and shows_ratio(row[row.size - 1], branch.max_load_kg.units, 1_000)
    and (not has_spread or any milligrams: Int {
      heavy.is_heavy_load(tree, chosen, at, milligrams)
        and shows_ratio(row[4], milligrams, 1_000_000)
    })
}

// `packed` is the milligrams that go into trays.
spec fn tells_bin(row: [Text], tree: Tree, title: [u8], bin: Bin, packed: Int) -> Bool {
  tray = tree.tray_kg.units * 1_000
  row is [name, apples, weight_kg, trays, value]
    and name == title
    and shows_apples(apples, tree, bin.apples.units)
    and shows_ratio(weight_kg, bin.weight.units, 1_000_000)
    and shows_ratio(trays, packed, tray)
    and value.starts_with("$")
    and shows_ratio(value.bytes[1..], bin.worth, 100 * tray)
}

spec fn shows_apples(cell: [u8], tree: Tree, millionths: Int) -> Bool {
  if tree.growth.size_spread > 0 { return shows_ratio(cell, millionths, 1_000_000) }
  millionths % 1_000_000 != 0 or parsed_int(cell) == millionths / 1_000_000
}

spec fn tells_sale(row: [Text], title: [u8], trays: Int, cents: Int) -> Bool {
  row is [name, full_trays, value]
    and name == title
    and full_trays == signed_decimal(trays)
    and value.starts_with("$")
    and (cents < 0 or value.bytes[1..] == fixed_point_text(cents, 2))
}

// Whether the cell has `a / b`, to the nearest hundredth. A crop has no negative amounts.
spec fn shows_ratio(cell: [u8], a: Int, b: Int) -> Bool {
  a < 0 or any hundredths: Int {
    cell == fixed_point_text(hundredths, 2) and packing.is_rounded(hundredths, 100 * a, b)
  }
}
