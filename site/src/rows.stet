// Tonight's pieces recipe by recipe, as the report gives them.
import ./bakery { Bakery }
import ./ledger { ledger_of }
import ./rules/recipes { Recipe }

// What's on the way is booked, dough, baking or cooling.
pub data Row {
  ordered: Int = 0,
  waiting: Int = 0,
  on_the_way: Int = 0,
  delivered: Int = 0,
  missed: Int = 0,
}

spec fn adds_up(row: Row) -> Bool {
  row.ordered == row.waiting + row.on_the_way + row.delivered + row.missed
    and row.waiting >= 0
    and row.on_the_way >= 0
    and row.delivered >= 0
    and row.missed >= 0
}

pub fn row_of(bakery: Bakery, recipe: Recipe) -> Row {
  claim adds_up(result)

  (tally, pieces) = (bakery.tonight(recipe), recipe.pieces())
  Row {
    ordered: tally.ordered * pieces,
    waiting: tally.waiting * pieces,
    on_the_way: bakery.schedule.batches.count((_, batch) => batch.recipe == recipe) * pieces,
    delivered: tally.delivered * pieces,
    missed: tally.missed * pieces,
  }
}

pub fn total_of(bakery: Bakery) -> Row {
  claim adds_up(result)
  claim if ledger_of(bakery) returns ledger {
    result.ordered == ledger.ordered
      and result.waiting == ledger.pieces(:waiting)
      and result.on_the_way
        == ledger.pieces(:booked) + ledger.pieces(:dough) + ledger.pieces(:baked)
      and result.delivered == ledger.pieces(:delivered)
      and result.missed == ledger.pieces(:missed)
  }

  var total = Row {}
  for recipe in Recipe.all {
    row = row_of(bakery, recipe)
    total.ordered += row.ordered
    total.waiting += row.waiting
    total.on_the_way += row.on_the_way
    total.delivered += row.delivered
    total.missed += row.missed
  }

  total
}
