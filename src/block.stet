// Scales the sample tree's packout up to a block of such trees, which is sold by the full tray.
import ./grades { Grams, Price }
import ./packing { Packout }
import ./tree { Tree, TreeCount }

// The largest block's money doesn't fit in Dollars.
pub data Sale { trays: i128, cents: i128 }

// Returns a sale for each grade, from the smallest up.
pub fn sell(tree: Tree, packout: Packout, trees: TreeCount) -> List<Sale> {
  proved require packout.graded.size == tree.grades.ascending.size
  claim are_sales_of(tree, packout, trees, result)

  List.filled_by(packout.graded.size, grade => {
    sell_grade(
      tree,
      packout.graded[grade].weight,
      trees,
      tree.grades.ascending[grade].price_per_tray,
    )
  })
}

pub spec fn are_sales_of(tree: Tree, packout: Packout, trees: Int, sales: [Sale]) -> Bool {
  sales.size == packout.graded.size == tree.grades.ascending.size and every grade, sale in sales {
    are_full_trays(tree, packout.graded[grade].weight.units * trees, sale.trays)
      and sale.cents == sale.trays * tree.grades.ascending[grade].price_per_tray.units
  }
}

// There's the fruit to fill every tray that's promised, and too little left over for another.
pub spec fn are_full_trays(tree: Tree, milligrams: Int, trays: Int) -> Bool {
  tray = tree.tray_kg.units * 1_000
  trays * tray <= milligrams < (trays + 1) * tray
}

fn sell_grade(tree: Tree, weight: Grams, trees: TreeCount, price: Price) -> Sale {
  claim are_full_trays(tree, weight.units * trees, result.trays)
  claim result.cents == result.trays * price.units

  trays = (i128(weight.units) * trees).floor_div(packing.tray_milligrams(tree))
  Sale { trays, cents: trays * price.units }
}
