// Opens the page, and does there what a viewer would.
import shading { Vec2 }
import test_tabs { BrowserTab, css, open_blank_tab, wait }
import ../world/land

// In the usual window the land just fills the canvas, at this scale.
const usual_width = 1300
const usual_height = 660
pub const pixels_per_unit = 5.0

pub fn open_page(
  width: Int = usual_width,
  height: Int = usual_height,
  is_touch: Bool = false,
  has_gpu: Bool = false,
) -> BrowserTab {
  tab = open_blank_tab()
  if is_touch { tab.add_touch_screen() }
  if has_gpu { tab.add_gpu() }
  tab.resize(width, height)
  tab.visit("/")

  // Measuring the canvas also moves the test to Chromium, since the simulated browser has no
  // layout.
  canvas = tab.bounding_box(css("canvas"))
  if (width, height) == (usual_width, usual_height) {
    expect canvas.width == F64(land.size.x) * pixels_per_unit
  }

  tab
}

pub fn open_paused(
  width: Int = usual_width,
  height: Int = usual_height,
  is_touch: Bool = false,
) -> BrowserTab {
  tab = open_page(width: width, height: height, is_touch: is_touch)
  if is_touch { tab.tap("Pause") } else { tab.click("Pause") }
  tab
}

// Lets the opening run for some seconds, and pauses it.
pub fn open_after(seconds: Int) -> BrowserTab {
  tab = open_paused()
  run_for(tab, seconds)
  tab
}

// Runs a paused world for exactly this long.
pub fn run_for(tab: BrowserTab, seconds: Int) {
  tab.set_frame_rate(4)
  wait(500ms)
  tab.press("p")
  wait(1s * seconds)
  tab.press("p")
  tab.set_frame_rate(60)
  wait(500ms)
}

// ## The mouse, in the usual window

pub fn point_at_land(tab: BrowserTab, at: Vec2) {
  pixel = at.to_f64() * pixels_per_unit
  tab.point_at(css("canvas"), pixel.x, pixel.y)
}

pub fn tap_land(tab: BrowserTab, at: Vec2) {
  point_at_land(tab, at)
  tab.pointer_down()
  tab.pointer_up()
}

// `tool` is its button's label. The page acts on the tap in its next frame, which this waits for.
pub fn use_tool(tab: BrowserTab, tool: Str, at: Vec2) {
  tab.click(tool)
  tap_land(tab, at)
  wait(50ms)
}

// ## A finger, in any window

pub fn touch_land(tab: BrowserTab, at: Vec2) {
  canvas = tab.bounding_box(css("canvas"))
  offset = (at - land.size / 2).to_f64() * min(canvas.width / 192.0, canvas.height / 132.0)
  tab.finger_down(css("canvas"), canvas.width / 2.0 + offset.x, canvas.height / 2.0 + offset.y)
  tab.finger_up()
}
