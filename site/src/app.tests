import test_tabs { BrowserTab, TestColor, css, open_blank_tab, wait }

with test_tabs

// In a window of this size, one of the land's units is five pixels.
fn open_world() -> BrowserTab {
  tab = open_blank_tab()
  tab.add_gpu()
  tab.resize(960, 660)
  tab.visit("/")
  wait(100ms)
  tab
}

// The colors of a square of 49 points round a place on the land.
fn colors_round(tab: BrowserTab, x: F64, y: F64, radius: F64) -> List<TestColor> {
  List.filled_by(49, k => {
    (across, down) = (F64(k % 7 - 3) * radius / 3.0, F64(k / 7 - 3) * radius / 3.0)
    tab.color_at(css("canvas"), (x + across) * 5.0, (y + down) * 5.0)
  })
}

fn is_rose(color: TestColor) -> Bool { color.r > 110 and color.g < color.b < color.r / 3 * 2 }

fn is_azure(color: TestColor) -> Bool { color.b > 110 and color.r < color.b / 3 * 2 }

test "each bush is drawn in its own color" {
  set_time_limit(2m)
  tab = open_world()
  expect colors_round(tab, 172.0, 24.0, 9.0).count(is_rose) > 10
  expect colors_round(tab, 156.0, 108.0, 9.0).count(is_azure) > 10
}
