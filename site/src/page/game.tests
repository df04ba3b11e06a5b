import test_tabs { BrowserTab, css, open_tab }

with test_tabs

// A mixer in the middle of the floor is far from any room, so it adds a third loose door.
fn add_mixer(tab: BrowserTab) {
  for key in ["m", "right", "enter"] { tab.press(key) }
  expect tab.count(css(".door")) == 3
}

test "a station that's been added is still there after a reload" {
  set_time_limit(2m)
  tab = open_tab("/")
  add_mixer(tab)
  tab.reload()
  expect tab.count(css(".door")) == 3
}
