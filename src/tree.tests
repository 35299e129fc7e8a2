const text = `
  {
    "name": "Test", "max_per_cluster": 2,
    "growth": {"days_to_harvest": 100, "fruitlet_grams": 10, "full_size_grams": 250,
      "leaf_sugar_grams_per_m2_day": 6},
    "grades": [{"name": "120s", "from_grams": 140, "price_per_tray": 25.50}],
    "branches": [
      {"name": "trunk", "length_m": 1, "diameter_mm": 60, "leaf_m2": 0, "max_load_kg": 50},
      {"name": "north", "grows_from": "trunk", "length_m": 1, "diameter_mm": 20, "leaf_m2": 0.5,
        "max_load_kg": 4.5, "clusters": [5, 3]},
      {"name": "tip", "grows_from": "North ", "length_m": 0.3, "diameter_mm": 8, "leaf_m2": 0.1,
        "sunlight": 0.7, "max_load_kg": 1, "clusters": [4]}
    ]
  }
  `

// Returns the complaint about the description, once a part of it has been replaced.
fn complaint(part: Str, replacement: Str) -> Text {
  _ = parse(text.replace(part, replacement)) catch e { return e.message }
  "none"
}

test "a description is read, with its defaults" {
  tree = parse(text)
  expect tree.parents == [0, 0, 1]
  expect tree.tray_kg == 18 and tree.growth.sugar_fraction == 0.15
  expect tree.branches[1].clusters == [5, 3] and tree.branches[1].max_load_kg == 4.5
  expect tree.branches[1].sunlight == 1.0 and tree.branches[2].sunlight == 0.7
  expect tree.grades.ascending[0].price_per_tray == 25.50
}

test "the other defaults are those in README.md, and each can be overridden" {
  usual = parse(text).growth
  expect usual.half_saturation == 0.1 and usual.cluster_crowding == 0.08
  expect usual.wood_conductance == 10.0

  figures = `
    "days_to_harvest": 90, "sugar_fraction": 0.2, "half_saturation": 0.3,
    "cluster_crowding": 0.4, "wood_conductance": 5
    `
  expect parse(text.replace(`"days_to_harvest": 100`, figures)).growth == Growth {
    days_to_harvest: 90,
    fruitlet_grams: 10,
    full_size_grams: 250,
    leaf_sugar_grams_per_m2_day: 6.0,
    sugar_fraction: 0.2,
    half_saturation: 0.3,
    cluster_crowding: 0.4,
    wood_conductance: 5.0,
  }
}

// The claims take `unicode.name_key` on trust, so this tries names that are nearly alike.
test "a branch is linked to the limb that it names, however that's typed" {
  names: List<Text> = ["trunk", "pōhatu", "pohatu", "north", "north tip", "northtip"]
  at = each(0..names.size)
  name = names[at]
  typed = each("{name}", unicode.upper(name), " {name}\t", name.replace("ō", "o\u{304}"))

  description = json.decode<Description>(text)
  trunk = description.branches[0]
  var branches: List<Branch> = [trunk]
  for limb in names[1..] {
    branches.push(Branch { ..trunk, name: limb, grows_from: "trunk" })
  }

  branches.push(Branch { ..trunk, name: "spur", grows_from: typed })
  expect Tree(Description { ..description, branches }).parents == [0, 0, 0, 0, 0, 0, at]
}

test "the branches have to form one tree" {
  expect complaint(`"North "`, `"south"`)
    == `branch "tip" grows from "south", which isn't listed before it`
  expect complaint(`"North "`, `"tip"`)
    == `branch "tip" grows from "tip", which isn't listed before it`
  expect complaint(`"name": "trunk",`, `"name": "trunk", "grows_from": "tip",`)
    == `branch "trunk" grows from "tip", which isn't listed before it`
  expect complaint(`"grows_from": "trunk",`, "")
    == `branch "north" needs a grows_from, as only the first branch is the trunk`
  expect complaint(`"tip"`, `"NORTH"`) == `branch "NORTH" is listed twice`
  expect complaint(`"tip"`, `" "`) == "branch number 3 has a blank name"
}

test "there have to be branches, and grades that can be told apart" {
  grade = `{"name": "120s", "from_grams": 140, "price_per_tray": 25.50}`
  expect complaint(grade, "") == "there are no grades"
  expect complaint(grade, "{grade}, {grade.replace("120s", "110s")}")
    == `grades "120s" and "110s" start at the same weight`
  expect Tree(Description { ..json.decode<Description>(text), branches: [] }) fails Invalid {
    message: "there are no branches",
  }
}

// Names in one group count as the same. The claims take `unicode.name_key` on trust for that.
const spellings: List<List<Text>> = [
  ["", " ", "\t\n", "\u{a0}"],
  ["undersized", " UnderSized\t"],
  ["under sized"],
  ["100s", " 100S "],
  ["pōhatu", "PO\u{304}HATU"],
  ["pohatu"],
  ["trunk"],
]

test "three grades are accepted just when their names tell them apart, however they're typed" {
  groups = [each(0..spellings.size), each(0..spellings.size), each(0..spellings.size)]
  weights: List<AppleWeight> = [150, 180, 120]
  var listed = List<Grade>(), mistakes = List<Text>()
  for at, group in groups {
    name = spellings[group][each(0..spellings[group].size)]
    listed.push(Grade { name, from_grams: weights[at], price_per_tray: 20 })
    if group == 0 {
      mistakes.push("grade number {at + 1} has a blank name")
    } else if group == 1 {
      mistakes.push("grade \"{name}\" has the name that's kept for fruit below the smallest grade")
    } else if groups[..at].has(group) {
      mistakes.push("grade \"{name}\" is listed twice")
    }
  }

  _ = Tree(Description { ..json.decode<Description>(text), grades: listed }) catch Invalid(e) {
    expect mistakes.has(e.message)
    return
  }

  expect mistakes.is_empty()
}

test "a wrong, missing or misspelled figure is refused, with its line" {
  expect complaint("0.7", "70") == `line 11: "branches[2].sunlight": must be 0 to 1`
  expect complaint("[5, 3]", "[5, -3]") == `line 9: "branches[1].clusters[1]": must be 1 to 1000`
  expect complaint("0.5", `"NaN"`) == `line 8: "branches[1].leaf_m2": must be 0 to 10000`
  expect complaint(`"diameter_mm": 8`, `"diameter_mm": 0`)
    == `line 10: "branches[2].diameter_mm": must be 0.001 to 10000`
  expect complaint(`, "max_load_kg": 50`, "") == `line 7: "branches[0].max_load_kg": is needed`
  expect complaint("sunlight", "sunlite")
    == `"branches[2]": line 11: the name at column 7 isn't allowed here`
  expect complaint("250", "5") == `line 3: "growth": fruitlet_grams is above full_size_grams`
  expect complaint("4.5", "4.5555")
    == `line 9: "branches[1].max_load_kg": must have at most 3 digits after the point`
  expect complaint("[4]", "[4") == "must be JSON, but has a syntax error at line 11, column 56"
}

test "a block is optional, and has a whole number of trees from 1 to a million" {
  field = `"max_per_cluster": 2,`
  expect parse(text).trees is none
  trees = each(1, 1_000_000)
  expect parse(text.replace(field, "{field} \"trees\": {trees},")).trees == trees

  bad = each("0", "-1", "1000001", "1.5", "true", `"many"`, "[1]", "1e30")
  expect complaint(field, "{field} \"trees\": {bad},").starts_with(`line 2: "trees": `)
}

test "a spread of sizes is 0 unless it's given, and is 0 to 0.3 with three decimal places" {
  field = `"fruitlet_grams": 10,`
  expect parse(text).growth.size_spread == 0
  spread = SizeSpread.units(each(0, 1, 125, 300))
  expect parse(text.replace(field, "{field} \"size_spread\": {spread},")).growth.size_spread
    == spread

  bad = each("0.301", "-0.001", "0.1234", "15", "null", "true", `"wide"`)
  expect complaint(field, "{field} \"size_spread\": {bad},")
    .starts_with(`line 3: "growth.size_spread": `)
}

test "a keep is optional, and is a whole number from 0 up" {
  field = `"clusters": [5, 3]`
  expect parse(text).branches[1].keep is none
  expect parse(text.replace(field, "{field}, \"keep\": null")).branches[1].keep is none
  keep = each(0, 4)
  expect parse(text.replace(field, "{field}, \"keep\": {keep}")).branches[1].keep == keep

  bad = each("-1", "1.5", "true", `"all"`, "[1]", "1e30")
  expect complaint(field, "{field}, \"keep\": {bad}").starts_with(`line 9: "branches[1].keep": `)
}

test "a keep can't be more than the branch's own apples, or than the cluster maximum allows" {
  expect complaint("[5, 3]", `[5, 3], "keep": 9`)
    == `branch "north" has a keep of 9, but starts with only 8`
  expect complaint("[5, 3]", `[5, 1], "keep": 4`)
    == `branch "north" has a keep of 4, but max_per_cluster allows it only 3`
  expect complaint(`"max_load_kg": 50`, `"max_load_kg": 50, "keep": 1`)
    == `branch "trunk" has a keep of 1, but starts with only 0`
}
