// What dawn will bring. The bakery has no randomness, so a copy that's run ahead finds out exactly.
import ./bakery { Bakery }
import ./rules/clock
import ./rules/recipes { Recipe }

// The pieces of each recipe that are missed.
pub data Shortfall { counts: [Int; 6] }

pub fn Shortfall.pieces(self, recipe: Recipe) -> Int { @counts[Int(recipe)] }

pub fn Shortfall.total(self) -> Int { @counts.sum() }

pub fn Shortfall.shortest(self) -> Recipe {
  claim every it: Recipe { @pieces(it) <= @pieces(result) }
  claim every it: Recipe { Int(it) >= Int(result) or @pieces(it) < @pieces(result) }

  var shortest = Recipe.sourdough
  for recipe in Recipe.all {
    if @pieces(recipe) > @pieces(shortest) { shortest = recipe }
  }

  shortest
}

pub fn missed_tonight(bakery: Bakery) -> Shortfall {
  claim every it: Recipe { result.pieces(it) == bakery.tonight(it).missed * it.pieces() }

  var counts = [0; 6]
  for recipe in Recipe.all {
    counts[Int(recipe)] = bakery.tonight(recipe).missed * recipe.pieces()
  }

  Shortfall { counts }
}

// The bakery a tick later, if nothing is touched.
fn ticked(bakery: Bakery) -> Bakery? {
  claim if result is some(next) { next.now() == bakery.now() + 1 }

  var next = bakery
  next.tick()
  next
}

// The bakery after this many such ticks.
spec fn left_alone(bakery: Bakery, ticks: Int) -> Bakery? {
  if ticks <= 0 { bakery } else { ticked(try left_alone(bakery, ticks - 1)) }
}

// What will have been missed by tonight's dawn, if nothing more is touched.
pub fn forecast_of(bakery: Bakery) -> Shortfall {
  claim left_alone(bakery, clock.dawn_of(bakery.now()) - bakery.now()) is some(at_dawn)
    and every it: Recipe {
      result.pieces(it) == at_dawn.tonight(it).missed * it.pieces()
    }

  var ahead = copy bakery
  while ahead.now() < clock.dawn_of(bakery.now()) {
    invariant identical(left_alone(bakery, ahead.now() - bakery.now()), some(ahead))

    ahead.tick()
  }

  missed_tonight(ahead)
}
