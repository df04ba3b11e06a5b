import test_tabs { css, wait }
import ../looking { open_bakery }

test "on an upright phone, Show all brings the mixers and the vans into view" with test_tabs {
  set_time_limit(5m)
  tab = open_bakery()
  tab.resize(390, 800)
  wait(1s)
  expect tab.is_enabled("Show all")
  tab.click("Show all")
  for sign in tab.bounding_boxes(css(".sign")) { expect 0.0 < sign.x + sign.width / 2.0 < 390.0 }
}

fn Camera.sees_whole_floor(self) -> Bool {
  (corner, far) = (@rectangle().top_left, @rectangle().top_left + @rectangle().size)
  corner.x <= 0 and corner.y <= 0 and far.x >= 100 and far.y >= 53
}

test "on any canvas, zooming all the way out shows the whole floor" (
  size: (u8, u8),
  drags: List<(i8, i8, Bool)>,
) {
  var camera = Camera()
  camera.resize(200.0 + F64(size.0) * 10.0, 100.0 + F64(size.1) * 10.0)
  expect camera.sees_whole_floor() or camera.can_zoom_out()
  for (dx, dy, zooms_in) in drags {
    scale = if zooms_in { 2.0 } else { 0.5 }
    camera.follow(Motion { x: 0.0, y: 0.0, dx: F64(dx), dy: F64(dy), scale })
    expect camera.sees_whole_floor() or camera.can_zoom_out()
  }

  // The button does the first of these, and the 0 key does the second.
  if each(true, false) {
    camera.zoom(0.0)
  } else {
    camera.follow(
      gestures.key(
        KeyEvent { key: "0", target_is_self: true },
        camera.canvas_width,
        camera.canvas_height,
      ) else panic("0 does nothing")
    )
  }

  expect camera.sees_whole_floor()
}
