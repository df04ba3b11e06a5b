// Helpers for tests that open the page on a GPU and look at it.
import test_tabs { BrowserTab, TestColor, css, open_blank_tab, wait }
import ./bakery { Bakery }
import ./drawing/paths
import ./rules/batch { Batch }

// The color of a batch's first tray, a little to the side of its middle, where a loaf is scored.
pub fn tray_color(tab: BrowserTab, bakery: Bakery, batch: Batch, time: F64) -> TestColor {
  pose = paths.pose_of(batch, 0, bakery.floor, time) else panic("the tray isn't on the floor")
  color_at(tab, F64(pose.at.x) + 0.22, F64(pose.at.y))
}

const small_window = (1000, 660)
pub const large_window = (1440, 900)

// Drawing in software is slow, so the tab only draws when it's asked to `look`.
pub fn open_bakery(size: (Int, Int) = small_window, has_touch: Bool = false) -> BrowserTab {
  tab = open_blank_tab()
  tab.add_gpu()
  if has_touch { tab.add_touch_screen() }
  tab.resize(size.0, size.1)
  tab.set_frame_rate(4)
  tab.visit("/")
  tab.set_gpu_drawing(false)
  tab
}

// A first visit that's paused before its first tick, at 23:45.
pub fn paused_bakery(size: (Int, Int) = small_window, has_touch: Bool = false) -> BrowserTab {
  tab = open_bakery(size: size, has_touch: has_touch)
  tab.click("Pause")
  wait(500ms)
  tab
}

// Runs a tab until its clock shows this time or one a little later, and pauses it.
pub fn run_to(tab: BrowserTab, time: Str) {
  tab.click("Ten times as fast")
  while not (time <= tab.texts(css(".clock"))[0] < "{time[..2]}:60") { wait(250ms) }
  tab.click("Pause")
}

pub fn look(tab: BrowserTab) {
  tab.set_gpu_drawing(true)
  wait(500ms)
  tab.set_gpu_drawing(false)
}

// Where a point of the floor is on the canvas. The first view is 111 cells by 56, about (54, 26.5).
fn on_canvas(tab: BrowserTab, x: F64, y: F64) -> (F64, F64) {
  canvas = tab.bounding_box(css("canvas"))
  scale = min(canvas.width / 111.0, canvas.height / 56.0)
  (canvas.width / 2.0 + (x - 54.0) * scale, canvas.height / 2.0 + (y - 26.5) * scale)
}

pub fn color_at(tab: BrowserTab, x: F64, y: F64) -> TestColor {
  (across, down) = on_canvas(tab, x, y)
  tab.color_at(css("canvas"), across, down)
}

pub fn point_at(tab: BrowserTab, x: F64, y: F64) {
  (across, down) = on_canvas(tab, x, y)
  tab.point_at(css("canvas"), across, down)
}

pub fn drag(tab: BrowserTab, from: (F64, F64), to: (F64, F64)) {
  point_at(tab, from.0, from.1)
  tab.pointer_down()
  point_at(tab, to.0, to.1)
  tab.pointer_up()
}

pub fn is_cream(color: TestColor) -> Bool {
  color.r > 200 and color.g > 175 and color.b > 120 and color.r >= color.b
}

pub fn is_rubber(color: TestColor) -> Bool {
  color.r < 100 and color.g < 110 and 40 < color.b < 125
}

pub fn tap_floor(tab: BrowserTab, x: F64, y: F64) {
  point_at(tab, x, y)
  tab.pointer_down()
  tab.pointer_up()
}

pub fn draw(tab: BrowserTab, from: (Int, Int), to: (Int, Int)) {
  tab.click("Belt")
  drag(tab, (F64(from.0) + 0.5, F64(from.1) + 0.5), (F64(to.0) + 0.5, F64(to.1) + 0.5))
}

pub fn use_tool(tab: BrowserTab, tool: Str, x: Int, y: Int) {
  tab.click(tool)
  tap_floor(tab, F64(x) + 0.5, F64(y) + 0.5)
}

pub fn dismiss_notices(tab: BrowserTab) {
  while tab.count(css(".toast")) > 0 { tab.click(css(".toast:last-of-type button")) }
}

// The blue that marks whatever has been chosen.
pub fn is_marker(color: TestColor) -> Bool { color.b > color.r + 50 and color.b > 170 }

// Reads the doors' labels at the closest zoom, where there's most room for them.
pub fn close_up<T: Owned>(tab: BrowserTab, read_labels: fn() -> T) -> T {
  if tab.is_enabled("Show all") { tab.click("Show all") }
  while tab.is_enabled("Zoom in") { tab.click("Zoom in") }
  found = read_labels()
  tab.click("Show all")
  tab.focus(css("canvas"))
  found
}

pub fn door_labels(tab: BrowserTab) -> List<Text> { close_up(tab, () => tab.texts(css(".door"))) }
