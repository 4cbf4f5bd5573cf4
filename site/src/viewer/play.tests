// Start over, Solve a mystery and Give up. These tabs have no GPU, so they read the panel.
import shading { vec2 }
import test_tabs { css, wait }
import ../looking { tap_land }
import ./stage { hint, open_paused, point_at_land }

with test_tabs

const open_ground = vec2(62, 18)

test "a double click on Solve a mystery leaves a stone and its garden where they were" {
  set_time_limit(5m)
  tab = open_paused()
  tab.click("Put down a stone")
  tap_land(tab, open_ground)
  tab.double_click("Solve a mystery")
  wait(1s)
  tab.press("escape")
  wait(1s)
  expect tab.texts(css(".story p")) == ["The rose bush has turned harmful. No ant knows."]

  tab.click("Clear away")
  point_at_land(tab, open_ground)
  expect hint(tab) == "Lift this stone."
}
