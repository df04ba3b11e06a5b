import test_tabs { css, open_tab, wait }
import ../bakeries { first_visit_bakery }
import ../drawing/paths
import ../looking { color_at, look, paused_bakery }
import ../rules/clock { time_of_day }

with test_tabs

test "a rush order is counted, and its ticket and its promise are shown" {
  var bakery = first_visit_bakery()
  order = bakery.rush(:milk_bun) else panic("refused")
  finish = bakery.schedule.batches.get(order.id)?.finish() else panic("not booked")

  tab = open_tab("/")
  tab.click("Milk buns")
  expect tab.texts(css(".total")) == ["5,616 pieces ordered"]
  expect tab.texts(css(".subject h2")) == ["Milk buns Rush"]
  expect tab.has_text(
    css(".toast"),
    "Milk buns will be in the van by {time_of_day(finish)}, ahead of {order.moved} unmixed",
  )
}

test "a rush order's trays are pink" {
  set_time_limit(10m)
  var bakery = first_visit_bakery()
  order = bakery.rush(:sourdough) else panic("refused")
  batch = bakery.schedule.batches.get(order.id) else panic("not booked")
  resting = batch.step(:rise).from + 40
  pose = paths.pose_of(batch, 0, bakery.floor, F64(resting)) else panic("it isn't on the floor")

  tab = paused_bakery()
  tab.click("Sourdough")
  tab.click("Close")
  tab.click("Normal speed")
  wait(250ms * (resting - bakery.now()))
  look(tab)
  corner = color_at(tab, F64(pose.at.x) + 0.36, F64(pose.at.y) + 0.36)
  expect corner.r > corner.g + 80 and corner.b > corner.g + 40
}
