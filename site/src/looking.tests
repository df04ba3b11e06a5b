// Helpers for tests that open the page, work it and look at it.
import json
import test_tabs { BoundingBox, BrowserTab, TestColor, becomes_true, css, open_blank_tab, wait }
import ./bakeries { cold_oven_belts }
import ./bakery { Bakery }
import ./drawing/paths
import ./floor/floor { Floor }
import ./floor/grid
import ./floor/plan { plan_of }
import ./rules/batch { Batch }
import ./saving { Saved }

// ## Opening the page

const small_window = (1000, 660)
pub const large_window = (1440, 900)

// Drawing in software is slow, so the tab only draws when it's asked to `look`.
pub fn open_bakery(size: (Int, Int) = small_window, has_touch: Bool = false) -> BrowserTab {
  tab = open_blank_tab()
  tab.add_gpu()
  if has_touch { tab.add_touch_screen() }
  tab.resize(size.0, size.1)
  tab.set_frame_rate(4)
  tab.visit("/")
  tab.set_gpu_drawing(false)
  tab
}

// A first visit that's paused before its first tick, at 23:45.
pub fn paused_bakery(size: (Int, Int) = small_window, has_touch: Bool = false) -> BrowserTab {
  tab = open_bakery(size: size, has_touch: has_touch)
  tab.click("Pause")
  wait(500ms)
  tab
}

pub fn reload(tab: BrowserTab) {
  tab.reload()
  tab.set_gpu_drawing(false)
}

// ## What's saved

// A save of this floor, on the first night.
pub fn saved_with(floor: Floor) -> Saved {
  var saved = Saved()
  saved.keep_floor(0, plan_of(floor))
  saved
}

// Saves as another tab would. This one may miss the news.
pub fn store(tab: BrowserTab, saved: Saved, is_heard: Bool = true) {
  tab.store(:unsent, "floor", json.encode(saved), is_heard: is_heard)
}

pub fn reload_with(tab: BrowserTab, saved: Saved) {
  store(tab, saved, is_heard: false)
  reload(tab)
}

pub fn saved_text(tab: BrowserTab) -> Text? { tab.stored(:unsent, "floor") }

// ## Working the page

// Runs a tab until its clock shows this time or one a little later, and pauses it.
pub fn run_to(tab: BrowserTab, time: Str) {
  tab.click("Ten times as fast")
  while not (time <= tab.texts(css(".clock"))[0] < "{time[..2]}:60") { wait(250ms) }
  tab.click("Pause")
}

// Where a point of the floor is on the canvas. The first view is 111 cells by 56, about (54, 26.5).
fn on_canvas(tab: BrowserTab, x: F64, y: F64) -> (F64, F64) {
  canvas = tab.bounding_box(css("canvas"))
  scale = min(canvas.width / 111.0, canvas.height / 56.0)
  (canvas.width / 2.0 + (x - 54.0) * scale, canvas.height / 2.0 + (y - 26.5) * scale)
}

pub fn point_at(tab: BrowserTab, x: F64, y: F64) {
  (across, down) = on_canvas(tab, x, y)
  tab.point_at(css("canvas"), across, down)
}

pub fn tap_floor(tab: BrowserTab, x: F64, y: F64) {
  point_at(tab, x, y)
  tab.pointer_down()
  tab.pointer_up()
}

pub fn drag(tab: BrowserTab, from: (F64, F64), to: (F64, F64)) {
  point_at(tab, from.0, from.1)
  tab.pointer_down()
  point_at(tab, to.0, to.1)
  tab.pointer_up()
}

pub fn use_tool(tab: BrowserTab, tool: Str, x: Int, y: Int) {
  tab.click(tool)
  tap_floor(tab, F64(x) + 0.5, F64(y) + 0.5)
}

pub fn drag_tool(tab: BrowserTab, tool: Str, from: (Int, Int), to: (Int, Int)) {
  tab.click(tool)
  drag(tab, (F64(from.0) + 0.5, F64(from.1) + 0.5), (F64(to.0) + 0.5, F64(to.1) + 0.5))
}

pub fn draw(tab: BrowserTab, from: (Int, Int), to: (Int, Int)) { drag_tool(tab, "Belt", from, to) }

pub fn draw_cold_oven_belts(tab: BrowserTab) {
  for (from, to) in cold_oven_belts { draw(tab, from, to) }
}

// Adds a mixer at (x, 50), with a belt along the south wall that's x + 4 cells from the nearest
// room.
pub fn add_far_mixer(tab: BrowserTab, x: Int) {
  use_tool(tab, "Mixer", x, 50)
  for (from, to) in [((x + 3, 50), (x + 3, 52)), ((x + 3, 52), (11, 52)), ((11, 52), (11, 46))] {
    draw(tab, from, to)
  }
}

pub fn remove_first_mixers(tab: BrowserTab) {
  for y in 6..=46 by 5 { use_tool(tab, "Remove", 5, y) }
}

pub fn agree_to_start_over(tab: BrowserTab) {
  for label in ["Help", "Start over"] { tab.click(label) }
  expect tab.is_visible(
    "All your changes to the floor will be lost, and your nights will be lost too."
  )
  tab.click("Go back to the first floor")
}

pub fn dismiss_notices(tab: BrowserTab) {
  while tab.count(css(".toast")) > 0 { tab.click(css(".toast:last-of-type button")) }
}

// ## Reading the page

// The night, the time and the pieces ordered, as in "Night 2, 21:00, 876".
pub fn heading(tab: BrowserTab) -> Text {
  night = tab.texts(css("hgroup p"))[0].replace(" · dawn is at 06:00", "")
  "{night}, {tab.texts(css(".clock"))[0]}, {tab.texts(css(".total b"))[0]}"
}

pub fn expect_dusk(tab: BrowserTab, night: Int, pieces: Str) {
  expect heading(tab) == "Night {night}, 21:00, {pieces}"
  expect tab.texts(css(".ledger li")) == [
    "{pieces} waiting for an oven",
    "0 booked",
    "0 dough",
    "0 baking or cooling",
    "0 in the vans",
    "{pieces} pieces ordered",
  ]
}

pub fn forecast_shown(tab: BrowserTab) -> Text { tab.texts(css(".forecast"))[0] }

// Expects the top bar to go from "Working it out" straight to this.
pub fn expect_forecast(tab: BrowserTab, wanted: Str) {
  expect forecast_shown(tab) == "Working it out"
  expect becomes_true(1s, () => forecast_shown(tab) != "Working it out")
  expect forecast_shown(tab) == wanted
}

// Reads the doors' labels at the closest zoom, where there's most room for them.
pub fn close_up<T: Owned>(tab: BrowserTab, read_labels: fn() -> T) -> T {
  if tab.is_enabled("Show all") { tab.click("Show all") }
  while tab.is_enabled("Zoom in") { tab.click("Zoom in") }
  found = read_labels()
  tab.click("Show all")
  tab.focus(css("canvas"))
  found
}

pub fn door_labels(tab: BrowserTab) -> List<Text> { close_up(tab, () => tab.texts(css(".door"))) }

// Where these cells' rings are in the window. It goes by the signs at each end of the floor.
pub fn rings_at(tab: BrowserTab, cells: [Int]) -> List<BoundingBox> {
  middles =
    tab.bounding_boxes(css(".sign")).map(box => (box.x + box.width / 2.0, box.y + box.height / 2.0))
  (mixers, vans) = (middles[0], middles[4])
  scale = (vans.0 - mixers.0) / 98.0

  // A ring's outer edge is 0.63 cells from the middle of its own.
  cells.map(it => BoundingBox {
    x: mixers.0 + (F64(grid.column_of(it)) + 0.5 - 0.63 - 6.0) * scale,
    y: mixers.1 + (F64(grid.row_of(it)) + 0.5 - 0.63 + 0.35) * scale,
    width: 1.26 * scale,
    height: 1.26 * scale,
  })
}

// ## Looking at the picture

pub fn look(tab: BrowserTab) {
  tab.set_gpu_drawing(true)
  wait(500ms)
  tab.set_gpu_drawing(false)
}

pub fn color_at(tab: BrowserTab, x: F64, y: F64) -> TestColor {
  (across, down) = on_canvas(tab, x, y)
  tab.color_at(css("canvas"), across, down)
}

// The color of a batch's first tray, a little to the side of its middle, where a loaf is scored.
pub fn tray_color(tab: BrowserTab, bakery: Bakery, batch: Batch, time: F64) -> TestColor {
  pose = paths.pose_of(batch, 0, bakery.floor, time) else panic("the tray isn't on the floor")
  color_at(tab, F64(pose.at.x) + 0.22, F64(pose.at.y))
}

pub fn is_cream(color: TestColor) -> Bool {
  color.r > 200 and color.g > 175 and color.b > 120 and color.r >= color.b
}

pub fn is_rubber(color: TestColor) -> Bool {
  color.r < 100 and color.g < 110 and 40 < color.b < 125
}

// The blue that marks whatever has been chosen.
pub fn is_marker(color: TestColor) -> Bool { color.b > color.r + 50 and color.b > 170 }
