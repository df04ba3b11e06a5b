// Where tonight's pieces are. The schedule counts batches, and people count loaves and buns.
import ./bakery { Bakery }
import ./rules/recipes { Recipe }

pub table Standing | label: Str {
  waiting          | "waiting for an oven"
  booked           | "booked"
  dough            | "dough"
  baked            | "baking or cooling"
  delivered        | "in the vans"
  missed           | "missed"
}

pub data Ledger { ordered: Int = 0, counts: [Int; 6] = [0; 6] }

pub fn Ledger.pieces(self, standing: Standing) -> Int { @counts[Int(standing)] }

fn Ledger.add(edit self, standing: Standing, recipe: Recipe, batches: Int) {
  @counts[Int(standing)] += batches * recipe.pieces()
}

pub fn ledger_of(bakery: Bakery) -> Ledger {
  var ledger = Ledger {}
  for recipe in Recipe.all {
    tally = bakery.tonight(recipe)
    ledger.ordered += tally.ordered * recipe.pieces()
    ledger.add(:waiting, recipe, tally.waiting)
    ledger.add(:delivered, recipe, tally.delivered)
    ledger.add(:missed, recipe, tally.missed)
  }

  for _, batch in bakery.schedule.batches {
    standing: Standing = if bakery.now() < batch.start() {
      :booked
    } else if bakery.now() < batch.step(:bake).from {
      :dough
    } else {
      :baked
    }

    ledger.add(standing, batch.recipe, 1)
  }

  ledger
}

test "the first orders are counted in pieces" {
  // They're 14 trains of sourdough, 10 of baguettes, 12 of tin loaves, 5 of croissants, 10 of buns
  // and 7 of swirls, each of six trays.
  pieces = 6 * (14 * 1 + 10 * 3 + 12 * 2 + 5 * 2 + 10 * 4 + 7 * 4)
  expect ledger_of(Bakery()) == Ledger { ordered: pieces, counts: [pieces, 0, 0, 0, 0, 0] }
}
