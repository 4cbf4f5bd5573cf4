// Where the controls lie, in windows of every shape. These tabs have no GPU.
import shading { Vec2, vec2 }
import test_tabs { BoundingBox, BrowserTab, css, wait }
import ./viewer/inspector { card_on, open_phone, touch_land }

with test_tabs

fn controls_on(tab: BrowserTab) -> List<BoundingBox> {
  tab.bounding_boxes(css(".hint, .toolbar, main button:not(.toolbar *, aside *)"))
}

test "on a sideways phone, a bush's marks can be read, and the azure can be tapped" {
  set_time_limit(5m)
  (width, height) = each((844, 340), (800, 360), (667, 375), (844, 390))
  tab = open_phone(width, height)
  touch_land(tab, vec2(18, 84))
  expect card_on(tab)[0] == "Lime 1"
  expect tab.texts(css(".marks span")) == ["Lime 1", "17", "16", "3", "7"]

  controls = controls_on(tab)
  for mark in tab.bounding_boxes(css(".marks span")) {
    expect not controls.any(control => control.overlaps(mark))
  }

  touch_land(tab, vec2(156, 108))
  expect card_on(tab)[0] == "Azure 1"
}
