// A batch's whole journey, from the mixer to the van, and what it takes for two journeys to fit
// together.
import ./recipes { Recipe, Stage, changeover, longest_ride, stay_limits, trays_per_batch }

// A ride along the cells of `route`, and then a stay in one slot of a station, such as an oven's
// deck. The first tray goes in at `from` and is out again at `to`. Each of the others does
// everything one tick after the tray ahead of it.
pub data Step { route: List<Int>, station: Int, slot: Int, from: Size, to: Size }

// When the first tray is on the first cell of the route.
pub fn Step.departure(self) -> Int { @from - @route.size }

// When the last tray has left the station.
pub fn Step.cleared(self) -> Int { @to + trays_per_batch }

// There's a step for each Stage, so a batch can't be booked for just part of its journey.
pub data Batch { recipe: Recipe, steps: [Step; 5], is_rush: Bool = false }

pub fn Batch.step(self, stage: Stage) -> read Step { @steps[Int(stage)] }

pub fn Batch.start(self) -> Int { @step(:mix).from }

pub fn Batch.finish(self) -> Int { @step(:ship).cleared() }

// Whether every stay and ride is within the recipe's limits, with no pause between them.
pub fn Batch.keeps_recipe(self) -> Bool {
  Stage.all.all(stage => @step(stage).is_within_limits(@recipe, stage))
    and @steps[1].departure() == @steps[0].to
    and @steps[2].departure() == @steps[1].to
    and @steps[3].departure() == @steps[2].to
    and @steps[4].departure() == @steps[3].to
}

fn Step.is_within_limits(self, recipe: Recipe, stage: Stage) -> Bool {
  stay = stay_limits(recipe, stage)
  stay.least <= @to - @from <= stay.most and @route.size <= longest_ride(recipe.family, stage)
}

// Whether there's a belt from each station to the next, on which the train never runs into itself.
pub fn Batch.can_be_ridden(self) -> Bool {
  Stage.all.all(stage => stage == :mix or not @step(stage).route.is_empty())
    and @steps.all(step => step.misses_own_tail())
}

// A route may come back to a cell, but only once the last tray has left it.
fn Step.misses_own_tail(self) -> Bool {
  claim result == every later, cell in @route {
    every earlier in 0..later {
      @route[earlier] != cell or later - earlier >= trays_per_batch
    }
  }

  for later, cell in @route {
    for earlier in max(later - trays_per_batch + 1, 0)..later {
      if @route[earlier] == cell { return false }
    }
  }

  true
}

// ## Two batches

pub fn can_coexist(a: Batch, b: Batch) -> Bool {
  agree_on_heat(a, b)
    and a.steps.all(first => b.steps.all(second => stay_apart(first, second)))
    and a.steps.all(first => b.steps.all(second => ride_apart(first, second)))
}

pub proof fn coexisting_is_mutual(a: Batch, b: Batch) {
  claim can_coexist(a, b) == can_coexist(b, a)
}

fn agree_on_heat(a: Batch, b: Batch) -> Bool {
  a.step(:bake).station != b.step(:bake).station
    or a.recipe.heat == b.recipe.heat
    or take_turns(a.step(:bake), b.step(:bake), changeover(a.recipe.heat, b.recipe.heat))
}

fn stay_apart(a: Step, b: Step) -> Bool {
  a.station != b.station or a.slot != b.slot or take_turns(a, b, 0)
}

fn take_turns(a: Step, b: Step, gap: Int) -> Bool {
  a.cleared() + gap <= b.from or b.cleared() + gap <= a.from
}

// Wherever two routes meet, one train has to be clear of the cell before the other gets to it.
fn ride_apart(a: Step, b: Step) -> Bool {
  claim result == every i, cell in a.route {
    every j, other in b.route {
      cell != other or ((a.departure() + i) - (b.departure() + j)).abs() >= trays_per_batch
    }
  }

  // Most rides are at quite different times, and comparing their cells would be slow.
  if a.from + trays_per_batch <= b.departure() or b.from + trays_per_batch <= a.departure() {
    return true
  }

  for i, cell in a.route {
    for j, other in b.route {
      if cell == other and ((a.departure() + i) - (b.departure() + j)).abs() < trays_per_batch {
        return false
      }
    }
  }

  true
}

// ## Where a tray is

pub type Tray = Int where 0 <= it < trays_per_batch

// The cell that a tray is on, if it's riding this step's route.
pub fn Step.cell_under(self, tray: Tray, time: Int) -> Int? {
  @route.get(time - tray - @departure())
}

pub fn Step.holds(self, tray: Tray, time: Int) -> Bool { @from <= time - tray < @to }
