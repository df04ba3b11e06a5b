// Batches for tests, whose journeys are made up and need no floor.
import ./batch { Batch, Step }
import ./recipes { Recipe, Stage, stay_limits }

// Each line has stations and belts of its own. Every ride takes three ticks, and every stay is as
// short as the recipe allows.
pub fn sample(recipe: Recipe, start: Int, line: Int = 0) -> Batch {
  var steps = List<Step>(), time = start
  for stage in Stage.all {
    station = line * 10 + Int(stage)
    route = List.filled_by(if stage == :mix { 0 } else { 3 }, i => station * 10 + i)
    from = time + route.size
    time = from + stay_limits(recipe, stage).least
    steps.push(Step { route, station, slot: 0, from, to: time })
  }

  Batch { recipe, steps: [steps[0], steps[1], steps[2], steps[3], steps[4]] }
}

// A batch that has a line to itself, but for the oven, where it takes the deck of that number.
pub fn in_shared_oven(recipe: Recipe, baking_from: Int, deck: Int) -> Batch {
  lead = sample(recipe, 0).step(:bake).from
  var batch = sample(recipe, baking_from - lead, line: deck)
  batch.steps[2].station = 999
  batch.steps[2].slot = deck
  batch
}
