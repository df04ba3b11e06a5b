// Where tonight's pieces are. The schedule counts batches, and people count loaves and buns.
import ./bakery { Bakery }
import ./rules/batch { Batch }
import ./rules/recipes { Recipe }
import ./rules/schedule { Schedule, Tally, count_of }

pub table Standing | label: Str {
  waiting          | "waiting for an oven"
  booked           | "booked"
  dough            | "dough"
  baked            | "baking or cooling"
  delivered        | "in the vans"
  missed           | "missed"
}

pub data Ledger { ordered: Int = 0, counts: [Int; 6] = [0; 6] }

pub fn Ledger.pieces(self, standing: Standing) -> Int { @counts[Int(standing)] }

fn Ledger.add(edit self, standing: Standing, recipe: Recipe, batches: Int) {
  @counts[Int(standing)] += batches * recipe.pieces()
}

// Adds up one of tonight's counts of batches, as pieces.
spec fn pieces_tonight(bakery: Bakery, count: fn(Tally) -> Int) -> Int {
  Recipe.all.sum(recipe => count(bakery.tonight(recipe)) * recipe.pieces())
}

spec fn pieces_where(batches: [Batch], is_counted: fn(Batch) -> Bool) -> Int {
  batches.sum(batch => if is_counted(batch) { batch.recipe.pieces() } else { 0 })
}

// A batch is dough from when its mixing starts until its first tray goes into the oven.
spec fn sorts_by_progress(ledger: Ledger, batches: [Batch], now: Int) -> Bool {
  ledger.pieces(:booked) == pieces_where(batches, it => now < it.step(:mix).from)
    and ledger.pieces(:dough)
      == pieces_where(batches, it => it.step(:mix).from <= now < it.step(:bake).from)
    and ledger.pieces(:baked) == pieces_where(batches, it => it.step(:bake).from <= now)
}

pub fn ledger_of(bakery: Bakery) -> Ledger {
  // Every piece that's been ordered is in just one place.
  claim result.counts.sum() == result.ordered
  claim every standing: Standing { result.pieces(standing) >= 0 }

  claim result.ordered == pieces_tonight(bakery, it => it.ordered)
  claim result.pieces(:waiting) == pieces_tonight(bakery, it => it.waiting)
  claim result.pieces(:delivered) == pieces_tonight(bakery, it => it.delivered)
  claim result.pieces(:missed) == pieces_tonight(bakery, it => it.missed)
  claim sorts_by_progress(result, bakery.schedule.batches.values(), bakery.now())

  var ledger = ledger_of_bookings(bakery.schedule)
  for recipe in Recipe.all {
    tally = bakery.tonight(recipe)
    ledger.ordered += tally.ordered * recipe.pieces()
    ledger.add(:waiting, recipe, tally.waiting)
    ledger.add(:delivered, recipe, tally.delivered)
    ledger.add(:missed, recipe, tally.missed)
  }

  ledger
}

fn ledger_of_bookings(schedule: Schedule) -> Ledger {
  claim sorts_by_progress(result, schedule.batches.values(), schedule.now)
  claim result.ordered == 0
    and result.pieces(:waiting) == 0
    and result.pieces(:delivered) == 0
    and result.pieces(:missed) == 0
  claim result.counts.sum() == Recipe.all.sum(it => count_of(schedule.batches, it) * it.pieces())

  var ledger = Ledger {}
  for _, batch in schedule.batches {
    standing: Standing = if schedule.now < batch.start() {
      :booked
    } else if schedule.now < batch.step(:bake).from {
      :dough
    } else {
      :baked
    }

    ledger.add(standing, batch.recipe, 1)
  }

  proof adds_up_by_recipe(schedule.batches.values(), schedule.now)
  ledger
}

// Sorting batches by their progress gives as many pieces as sorting them by recipe.
proof fn adds_up_by_recipe(batches: [Batch], now: Int) {
  require every batch in batches { batch.keeps_recipe() }
  claim pieces_where(batches, it => now < it.step(:mix).from)
      + pieces_where(batches, it => it.step(:mix).from <= now < it.step(:bake).from)
      + pieces_where(batches, it => it.step(:bake).from <= now)
    == Recipe.all.sum(recipe => batches.count(batch => batch.recipe == recipe) * recipe.pieces())

  if not batches.is_empty() { adds_up_by_recipe(batches[..batches.size - 1], now) }
}

test "the first orders are counted in pieces" {
  // They're 14 trains of sourdough, 10 of baguettes, 12 of tin loaves, 5 of croissants, 10 of buns
  // and 7 of swirls, each of six trays.
  pieces = 6 * (14 * 1 + 10 * 3 + 12 * 2 + 5 * 2 + 10 * 4 + 7 * 4)
  expect ledger_of(Bakery()) == Ledger { ordered: pieces, counts: [pieces, 0, 0, 0, 0, 0] }
}
