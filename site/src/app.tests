import test_tabs { BrowserTab, TestColor, css, open_blank_tab, wait }

with test_tabs

// In a window of this size, one of the land's units is five pixels.
fn open_world() -> BrowserTab {
  tab = open_blank_tab()
  tab.add_gpu()
  tab.resize(960, 660)
  tab.visit("/")
  wait(100ms)
  tab
}

fn color_on_land(tab: BrowserTab, x: F64, y: F64) -> TestColor {
  tab.color_at(css("canvas"), x * 5.0, y * 5.0)
}

test "each bush is drawn in its own color" {
  set_time_limit(2m)
  tab = open_world()
  (rose, azure) = (color_on_land(tab, 175.0, 24.0), color_on_land(tab, 159.0, 108.0))
  expect rose.r > 120 and rose.g < rose.r / 3 * 2
  expect azure.b > 120 and azure.r < azure.b / 3 * 2
}
