#!/usr/bin/env python3
"""Plans trees far larger than real ones with the built program, and checks the printed tables."""
import json
import os
import random
import re
import subprocess
from pathlib import Path

EXAMPLES = Path(__file__).parent.parent / "examples"
SUGAR_FRACTION = 0.15  # the default
rng = random.Random(1)


def branch(at, parent, cluster_count, max_load_kg):
    return {
        "name": f"b{at}",
        "grows_from": f"b{parent}" if at else None,
        "length_m": rng.uniform(0.4, 1.4),
        "diameter_mm": rng.randint(8, 40),
        "leaf_m2": cluster_count * rng.uniform(0.02, 0.07),
        "max_load_kg": max_load_kg,
        "clusters": [rng.randint(1, 6) for _ in range(cluster_count)],
    }


def check(example, branches, **changes):
    tree = {**json.loads((EXAMPLES / example).read_text()), "branches": branches, **changes}
    has_spread = "size_spread" in tree["growth"]
    command = [os.environ["PROGRAM"], "-"]
    output = subprocess.run(command, input=json.dumps(tree), text=True, stdout=subprocess.PIPE, check=True)
    _, work, _, sizes, grades, _, *block = [
        [re.split(r"  +", line) for line in part.splitlines()[1:]]
        for part in output.stdout.split("\n\n")
    ]

    assert len(work) - 1 == len(sizes) == len(branches)
    for given, work_row, size_row in zip(branches, work, sizes):
        start, keep, pull = map(int, work_row[1:4])
        assert keep + pull == start == sum(given["clusters"]), work_row
        assert keep <= sum(min(size, tree["max_per_cluster"]) for size in given["clusters"]), work_row
        assert keep == given.get("keep", keep), work_row
        assert len(size_row) == 5 + has_spread, size_row
        assert float(size_row[3]) <= float(size_row[-2]) <= given["max_load_kg"], size_row

    # Every branch here has apples, so any that another grows from has to say where it stops.
    limbs = {given["grows_from"] for given in branches}
    for row in work[:-1]:
        assert row[4].endswith(". This does not cover its side branches.") == (row[0] in limbs), row

    kept = sum(int(row[2]) for row in work[:-1])
    assert kept == int(work[-1][2]) == float(grades[-1][1]) > 0
    assert has_spread or kept == sum(int(row[1]) for row in grades[:-1])
    assert grades[-2][0] == "undersized" and grades[-2][3:] == ["0.00", "$0.00"]

    # Each printed figure may be half a hundredth out.
    for column in (1, 2, 3, 4):
        *rows, total = [float(row[column].lstrip("$")) for row in grades]
        assert abs(sum(rows) - total) <= 0.005 * len(grades), grades
    assert grades[-1][2] == sizes[0][3]

    assert len(block) == (2 if "trees" in tree else 0)
    if block:
        *sales, whole = block[1]
        assert len(sales) == len(tree["grades"]) and int(whole[1]) == sum(int(row[1]) for row in sales)
        for sale, row in zip(sales, grades):
            low, high = ((float(row[2]) + slack) * tree["trees"] / tree["tray_kg"] for slack in (-0.005, 0.005))
            assert sale[0] == row[0] and low - 1 < int(sale[1]) <= high, sale

    growth = tree["growth"]
    gained_grams = (float(grades[-1][2]) - 0.005) * 1000 - kept * growth["fruitlet_grams"]
    daily_sugar = sum(given["leaf_m2"] for given in branches) * growth["leaf_sugar_grams_per_m2_day"]
    assert gained_grams * SUGAR_FRACTION <= daily_sugar * growth["days_to_harvest"]


# A bush of 300 branches, a chain of 200, and a whole tree that's described as one weak branch.
check("plain-tree.json", [branch(at, rng.randrange(at // 3 + 1), 8, 2 if at > 100 else 900 // (at + 1)) for at in range(300)])
check("plain-tree.json", [branch(at, at - 1, 5, (200 - at) / 2) for at in range(200)])
check("plain-tree.json", [branch(0, None, 3000, 30)])

# A bush of 100 branches with a spread of sizes, a packhouse's dozen grades, and the largest block.
check(
    "young-tree.json",
    [branch(at, rng.randrange(at // 3 + 1), 8, 1.5 if at > 33 else 130 // (at + 1)) for at in range(100)],
    grades=[{"name": f"g{at}", "from_grams": 85 + 15 * at, "price_per_tray": 10 + 2 * at} for at in range(12)],
    trees=1_000_000,
)

# A weak bush of 100 branches, with a third of its counts fixed.
bush = [branch(at, rng.randrange(at // 3 + 1), 8, 1.5 if at > 33 else 130 // (at + 1)) for at in range(100)]
for given in bush[::3]:
    given["keep"] = rng.randint(0, 5)
check("young-tree.json", bush)

# Nine scaffolds of ten heavily cropped laterals, and a fixed count on a weak tip of the first.
scaffolds = [branch(at, 0, 2, 2000) for at in range(10)]
laterals = [{**branch(at, at // 10, 40, 20), "leaf_m2": 0.6} for at in range(10, 100)]
check("plain-tree.json", scaffolds + laterals + [{**branch(100, 1, 10, 1), "keep": 10}])

# Two limbs with far too many pairs of counts to try them all.
limbs = [branch(0, None, 1, 900), branch(1, 0, 1000, 400), branch(2, 0, 1000, 400)]
check("plain-tree.json", limbs + [{**branch(3, 1, 10, 1.2), "keep": 10}])
