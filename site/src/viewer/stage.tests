// The mouse on the canvas. These tabs have no GPU, so they read what happened from the panel.
import test_tabs { css, wait }
import ../helpers/driving { open_paused, point_at_land, tap_land }
import ../helpers/places { amber_bush }
import ../helpers/reading { amber_verdict, card_on }

with test_tabs

test "only the main button uses a tool" {
  set_time_limit(5m)
  (tool, verdict) = each(("Clear away", "Not planted"), ("Spoil or cure", "Undetected"))
  tab = open_paused()
  tab.click(tool)
  point_at_land(tab, amber_bush)
  tab.right_click(css("canvas"))
  expect amber_verdict(tab) == "Trusted"

  tab.key_down("control")
  tap_land(tab, amber_bush)
  tab.key_up("control")
  expect amber_verdict(tab) == "Trusted"

  tap_land(tab, amber_bush)
  expect amber_verdict(tab) == verdict
}

test "a drag moves the view, and isn't a tap" {
  set_time_limit(5m)
  tab = open_paused()
  tab.click("Inspect")
  tab.click("Zoom in")
  wait(1s)
  tab.point_at(css("canvas"), 480.0, 330.0)
  tab.pointer_down()
  tab.point_at(css("canvas"), 380.0, 390.0)
  tab.pointer_up()
  expect card_on(tab).is_empty()

  tab.click(css("canvas"))
  expect card_on(tab)[0] == "Patch 1"
}
