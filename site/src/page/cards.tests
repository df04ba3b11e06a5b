import test_tabs { css, wait }
import ../bakeries { first_visit_bakery }
import ../drawing/paths
import ../drawing/places
import ../drawing/trays { trays_of }
import ../floor/layout { cell }
import ../looking { color_at, is_marker, look, paused_bakery, tap_floor, use_tool }

test "a tapped tray shows its ticket and its route, and the ticket leads to its oven"
    with test_tabs {
  set_time_limit(10m)
  bakery = first_visit_bakery()
  batch = bakery.schedule.batches.values()
      .first_where(it => it.recipe == :sourdough and 520 < it.step(:rise).to < 600)
    else panic("no sourdough is rising")
  pose = paths.pose_of(batch, 0, bakery.floor, 495.0) else panic("it isn't on the floor")

  tab = paused_bakery()
  tap_floor(tab, F64(pose.at.x), F64(pose.at.y))
  expect tab.texts(css(".subject h2, .subject p")) == ["Sourdough", "6 pieces on 6 trays, at 240°C"]
  expect tab.texts(css(".ticket time")) == batch.steps.map(step => time_of_day(step.from))[..]
  rise = batch.step(:rise)
  expect tab.texts(css(".ticket .current"))
    == ["{time_of_day(rise.from)} Rise {(rise.to - rise.from + 2) / 3} min of 50 to 62"]

  wait(3s)
  look(tab)
  in_sight = trays_of(bakery, 495.0)
  uncovered = batch.step(:bake).route
    .map(places.middle_of)
    .filter(at => in_sight.all(tray => (tray.pose.at - at).length() > 0.9))
  for at in uncovered[..4] { expect is_marker(color_at(tab, F64(at.x), F64(at.y))) }

  tab.click("Bake")
  oven = batch.step(:bake).station
  booked = bakery.schedule.batches.count(
    (_, it) => it.step(:bake).station == oven and it.step(:bake).to > 495
  )
  expect tab.texts(css(".subject h2")) == ["Oven at {bakery.celsius(oven)}°C"]
  expect tab.has_text(css(".subject"), "{booked} batches booked")
  expect tab.count(css(".chart button")) == booked

  tap_floor(tab, 55.0, 51.5)
  expect tab.count(css(".subject")) == 0
}

test "a station's card says how busy it is, and so does an empty belt's until the belt goes"
    with test_tabs {
  set_time_limit(10m)
  tab = paused_bakery()
  for (x, y, busy) in [(55.5, 4.2, 99), (44.5, 4.2, 56), (66.5, 14.2, 32), (66.5, 26.5, 0)] {
    tap_floor(tab, x, y)
    expect tab.has_text(css(".subject h2"), "Oven at")
    expect tab.texts(css(".subject .busy")) == ["{busy}% busy in the last hour"]
  }

  tap_floor(tab, 74.5, 43.5)
  busy = first_visit_bakery().belt_percent(cell(74, 43))
  expect busy > 0
  expect tab.texts(css(".subject h2, .subject p"))
    == ["Belt at (74, 43)", "{busy}% busy in the last hour"]

  // No tray goes beyond the last oven of the first band.
  tap_floor(tab, 57.5, 2.5)
  expect tab.texts(css(".subject h2, .subject p"))
    == ["Belt at (57, 2)", "0% busy in the last hour"]
  look(tab)
  expect [56.9, 57.0, 58.0, 58.1].any(x => is_marker(color_at(tab, x, 2.5)))
  use_tool(tab, "Remove", 57, 2)
  expect tab.count(css(".subject")) == 0
}
