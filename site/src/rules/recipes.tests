// The proofs hold batches to whatever limits the code has, so these hold the code to the README's.
const readme: Str = embed "../../../README.md"

const ticks_per_minute = 3

// The cells that follow a recipe's title in the README's table.
fn published(recipe: Recipe) -> List<Text> {
  row = readme.lines().filter_map(line => line.strip_prefix("| {recipe.title} |")).first()
    else panic("the README has no row for {recipe.title}")
  row.split('|').list().filter(cell => not cell.is_blank()).map(cell => "{cell.trim()}")
}

fn ticks_in(minutes: Str) -> Int {
  (minutes.to_int() else panic("{minutes} isn't a number of minutes")) * ticks_per_minute
}

test "a batch has the pieces and the heat that the README gives" {
  recipe = each(Recipe.all)
  expect published(recipe)[..2] == ["{recipe.pieces()}", "{recipe.heat.celsius}°C"]
  expect readme.contains("a train of {trays_per_batch} trays")
}

test "every stay and ride has the limits that the README gives" {
  (recipe, stage) = (each(Recipe.all), each(Stage.all))
  cells = published(recipe)
  (least, most) = cells[2 + 2 * Int(stage)].cut('-')
  expect stay_limits(recipe, stage)
    == Limits { least: ticks_in(least), most: ticks_in(most else least) }
  expect longest_ride(recipe.family, stage)
    == (if stage == :mix { 0 } else { ticks_in(cells[1 + 2 * Int(stage)]) })
}

test "a changeover takes a minute for every 10 degrees, up or down" {
  (from, to) = (each(Heat.all), each(Heat.all))
  expect changeover(from, to) == [0, 9, 18][(Int(from) - Int(to)).abs()]
}
