import shading { Vec2 }
import test_tabs { BrowserTab, TestColor, wait }
import ../bakeries { first_visit_bakery }
import ../looking { color_at, look, paused_bakery, tap_floor, tray_color, use_tool }

with test_tabs

// The page is paused before its first tick, so the picture is of exactly this time.
const opening = 495.0

fn color_of(tab: BrowserTab, point: Vec2) -> TestColor { color_at(tab, F64(point.x), F64(point.y)) }

test "the moving things are drawn where they are, and a closing oven is taped off" {
  set_time_limit(10m)
  bakery = first_visit_bakery()
  in_sight = trays.trays_of(bakery, opening).map(tray => tray.pose.at)
  tab = paused_bakery()
  look(tab)

  loaves = bakery.schedule.batches.values().filter(batch => batch.recipe == :sourdough)
  cooling =
    loaves.first_where(it => 470 < it.step(:cool).to - 30 < 495) else panic("none is cooling")
  crust = tray_color(tab, bakery, cooling, opening)
  expect crust.r > crust.b + 40

  sparks = threads.sparks_of(bakery, opening)
    .filter(it => in_sight.all(tray => (tray - it.from.mix(it.to, 0.5)).length() > 1))
  spark =
    sparks.max_by(it => (it.strength * 100).to_int_clamped()) else panic("there are no sparks")
  glint = color_of(tab, spark.from.mix(spark.to, 0.5))
  expect glint.g > glint.r + 30 and glint.g > 120

  // Steam is white, so it shows best over a dark belt that has no tray on it.
  puffs = steam.puffs_of(bakery, opening).filter(puff => {
    cell = places.cell_under(puff.center) else return false
    bakery.floor.tiles[cell].is_belt()
      and (places.middle_of(cell) - puff.center).length() < 0.3
      and in_sight.all(tray => (tray - puff.center).length() > 0.8)
  })

  expect puffs.any(puff => color_of(tab, puff.center).r > 105)

  // The first baker's hat is whiter than the floor.
  baker = props.props_of(bakery.floor, 495).first_where(it => it.at.x == 1.5) else panic("no baker")
  expect color_of(tab, baker.at).b > color_at(tab, 1.5, 24.5).b + 15

  // A van's bare planks are much darker than the bread on them.
  loaded = vans.fleet_of(bakery, opening).loads.filter(tray => tray.pose.at.x < 104)
  expect loaded[..3].any(tray => color_of(tab, tray.pose.at + 0.2).r > 135)

  // Every heat ends in a zero, whose sides are here on the first oven's panel.
  expect [44.45, 44.55, 44.8, 44.9].any(x => color_at(tab, x, 4.28).r > 170)

  // These are on the brick, just above the knobs.
  wall = [40.5, 40.75, 41.0, 41.25]
  expect wall.all(x => color_at(tab, x, 4.03).g < 110)
  use_tool(tab, "Remove", 44, 4)
  look(tab)
  expect wall.any(x => color_at(tab, x, 4.03).g > 130)

  // A second tap takes the tape off again.
  tap_floor(tab, 44.5, 4.5)
  look(tab)
  expect wall.all(x => color_at(tab, x, 4.03).g < 110)
}
