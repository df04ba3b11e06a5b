import ../floor/grid
import ../floor/layout { cell }
import ../rules/batch { can_coexist }
import ./lines { one_line, oven }

fn plan(floor: Floor, diary: Diary, recipe: Recipe, from: Int) -> Batch? {
  var dead_ends = DeadEnds()
  Planner { floor, diary, recipe, now: 0 }.journey(oven, from, edit dead_ends) catch _ {
    return none
  }
}

test "a journey is timed backward and forward from its oven" {
  batch = plan(one_line(), Diary(), :milk_bun, 200) else panic("no journey")
  expect batch.steps.map(step => (Int(step.from), Int(step.to)))
    == [(106, 118), (123, 195), (200, 245), (250, 310), (315, 318)]
  expect batch.step(:bake).route == grid.path_between(cell(20, 10), cell(24, 10))
  expect batch.keeps_recipe()
}

test "nothing is planned that would have to be mixed in the past" {
  expect plan(one_line(), Diary(), :milk_bun, 94) is none
  expect plan(one_line(), Diary(), :milk_bun, 95)?.start() == 1
}

test "an oven that's too far for a pastry still takes a loaf" {
  expect plan(one_line(gap: 42), Diary(), :croissant, 400) is not none
  expect plan(one_line(gap: 43), Diary(), :croissant, 400) is none
  expect plan(one_line(gap: 43), Diary(), :tin_loaf, 400) is not none
}

test "a second batch follows right behind the first, but only at the same heat" {
  floor = one_line()
  var diary = Diary()
  diary.add(plan(floor, diary, :milk_bun, 200) else panic("no journey"))
  expect plan(floor, diary, :milk_bun, 205) is none
  expect plan(floor, diary, :milk_bun, 206)?.step(:bake).slot == 1
  expect plan(floor, diary, :croissant, 220) is none
}

test "whatever is proposed fits with all that was before" (wishes: List<(Recipe, u8)>) {
  floor = one_line()
  var diary = Diary(), booked = List<Batch>()
  for (recipe, delay) in wishes {
    batch = plan(floor, diary, recipe, 200 + Int(delay)) else continue
    expect batch.keeps_recipe() and booked.all(other => can_coexist(batch, other))
    diary.add(batch)
    booked.push(batch)
  }
}
