import shading { vec2 }
import test_tabs { css, wait }
import ../helpers/driving { open_after, use_tool }
import ../helpers/reading { is_zoomed }

with test_tabs

test "a zoom keeps following an ant, and an arrow lets her go" {
  set_time_limit(5m)
  tab = open_after(40)
  use_tool(tab, "Follow an ant", vec2(106, 60))
  wait(2s)
  expect tab.texts(css(".portrait :is(h2, p, .link)")) == [
    "Gardener 135",
    "Carrying 95 mm² of rose to the heap.",
    "Shuns rose. She saw a patch failing, and will forget within 15 hours if nothing reminds her.",
    "Patch 1, Day 1, 15:50, no tellings",
  ]

  tab.press("+")
  wait(250ms)
  expect tab.texts(css(".portrait h2")) == ["Gardener 135"]

  tab.press("left")
  wait(250ms)
  expect tab.count(css(".portrait")) == 0 and is_zoomed(tab)
}
