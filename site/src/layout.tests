// Where the controls lie, in windows of every shape. These tabs have no GPU.
import shading { Vec2, vec2 }
import test_tabs { BoundingBox, BrowserTab, css, wait }
import ./helpers/driving { open_paused, run_for, touch_land }
import ./helpers/places { amber_bush, azure_bush, lime_bush }
import ./helpers/reading { card_on }
import ./rules/harvest { patch_count }
import ./viewer/mystery { plots }
import ./world/bush { bush_radius }
import ./world/dice { Dice }
import ./world/land
import ./world/world { World }

with test_tabs

fn controls_on(tab: BrowserTab) -> List<BoundingBox> {
  tab.bounding_boxes(css(".hint, .toolbar, main button:not(.toolbar *, aside *)"))
}

test "on a sideways phone, a bush's marks can be read, and the azure can be tapped" {
  set_time_limit(5m)
  (width, height) = each((844, 340), (800, 360), (667, 375), (844, 390))
  tab = open_paused(width: width, height: height, is_touch: true)
  tab.tap("Inspect")
  touch_land(tab, lime_bush)
  expect card_on(tab)[0] == "Lime 1"
  expect tab.texts(css(".marks span")) == ["Lime 1", "17", "16", "3", "7"]

  controls = controls_on(tab)
  for mark in tab.bounding_boxes(css(".marks span")) {
    expect not controls.any(control => control.overlaps(mark))
  }

  touch_land(tab, azure_bush)
  expect card_on(tab)[0] == "Azure 1"
}

// The pixels to a unit that a window has to give the land: all that fits beside a panel of 340, or
// in three fifths of a narrow window's height.
fn least_scale(width: F64, height: F64) -> F64 {
  (across, down) = if width > 860.0 { (width - 340.0, height) } else { (width, height * 0.6) }
  min(across / 192.0, down / 132.0)
}

// A box round each patch and each bush, with room for its ring and the longest name. A suspect may
// grow anywhere within 4 units of its plot.
fn kept_clear(canvas: BoundingBox, scale: F64, bushes: [Vec2]) -> List<BoundingBox> {
  things = List.filled_by(patch_count, it => (land.patch_center(it), land.patch_radius + 0.6, 0.0))
    + bushes.map(at => (at, bush_radius, 0.0))
    + plots.map(at => (at, bush_radius, 4.0))
  things.map(((at, radius, stray)) => {
    offset = (at - land.size / 2).to_f64() * scale
    down = (F64(radius) + stray) * scale
    across = max(down, stray * scale + 26.0)
    BoundingBox {
      x: canvas.x + canvas.width / 2.0 + offset.x - across,
      y: canvas.y + canvas.height / 2.0 + offset.y - down,
      width: across * 2.0,
      height: down * 2.0,
    }
  })
}

const common_windows: List<(Int, Int)> = [
  (320, 568), (360, 500), (375, 667), (390, 664), (390, 760), (412, 450), (568, 320), (640, 300),
  (667, 375), (800, 360), (844, 340), (844, 390), (896, 350), (932, 380), (932, 430), (768, 1024),
  (800, 600), (861, 574), (1000, 560), (1024, 690), (1100, 520), (1300, 660), (1920, 1000),
]

test "in any window, no control covers a patch, a first bush or a mark, and the land is no smaller" {
  set_time_limit(5m)
  is_touch = each(false, true)
  tab = if is_touch { open_paused(width: 390, height: 760, is_touch: true) } else { open_paused() }

  // A mystery has the longest hint.
  tab.click("Solve a mystery")
  tab.press("s")
  wait(250ms)
  expect tab.has_text(css(".hint"), "One bush is secretly harmful.")

  bushes = World.opening().habitat.bushes.values().map(bush => bush.at)
  var dice = Dice(if is_touch { 1 } else { 2 })
  drawn = List.filled_by(60, _ => (320 + dice.below(1100), 300 + dice.below(600)))
  for (width, height) in common_windows + drawn {
    tab.resize(width, height)
    (canvas, controls) = (tab.bounding_box(css("canvas")), controls_on(tab))
    scale = min(canvas.width / 192.0, canvas.height / 132.0)
    covered =
      kept_clear(canvas, scale, bushes).count(it => controls.any(other => other.overlaps(it)))
    is_in_window = (controls + [canvas]).all(
      it => it.x >= 0.0 and it.x + it.width <= F64(width) + 0.5 and it.y + it.height <= F64(height)
    )
    is_as_large = scale >= least_scale(F64(width), F64(height)) - 0.001
    expect (width, height, covered, is_in_window, is_as_large) == (width, height, 0, true, true)
  }
}

test "the narrowest panel beside the land has room for its buttons and for a card's columns" {
  set_time_limit(5m)
  tab = open_paused(width: 390, height: 760, is_touch: true)
  tab.tap("Inspect")
  run_for(tab, 40)
  touch_land(tab, amber_bush)
  expect card_on(tab).has("Patch 12 failing 5/4/0")
  for (width, height) in [(555, 320), (640, 360), (667, 375), (800, 600), (932, 380)] {
    tab.resize(width, height)
    (canvas, guide) = (tab.bounding_box(css("canvas")), tab.bounding_box("Guide"))
    expect canvas.x + canvas.width < guide.x and guide.x + guide.width < F64(width)
    expect not [".rows", ".panel", "html"].any(it => tab.overflows_horizontally(css(it)))
  }
}
