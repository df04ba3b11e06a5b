import test_tabs { css, wait }
import ../looking { open_bakery }

test "on an upright phone, Show all brings the mixers and the vans into view" with test_tabs {
  set_time_limit(5m)
  tab = open_bakery()
  tab.resize(390, 800)
  wait(1s)
  expect tab.is_enabled("Show all")
  tab.click("Show all")
  for sign in tab.bounding_boxes(css(".sign")) { expect 0.0 < sign.x + sign.width / 2.0 < 390.0 }
}
