// Double clicks and double taps on the land. These tabs have no GPU, so they read the panel.
import shading { Vec2, vec2 }
import test_tabs { BrowserTab, css, wait }
import ../looking { tap_land }
import ./inspector { open_phone, touch_land }
import ./mystery { plots }
import ./stage { hint, open_paused, point_at_land }

with test_tabs

const amber_bush = vec2(175, 60)
const azure_bush = vec2(156, 108)

fn double_click_land(tab: BrowserTab, at: Vec2) {
  point_at_land(tab, at)
  tab.double_click(css("canvas"))
}

// The story's entries since the garden began, with the latest first. It waits out a double click.
fn deeds(tab: BrowserTab) -> List<Text> {
  wait(1s)
  told = tab.texts(css(".story p"))
  told[..told.size - 1]
}

test "a double click spoils a bush or plants one, and quick clicks on two bushes spoil both" {
  set_time_limit(5m)
  tab = open_paused()
  double_click_land(tab, amber_bush)
  expect deeds(tab) == ["You spoiled one amber bush."] and hint(tab).starts_with("Cure this bush.")

  tap_land(tab, amber_bush)
  expect deeds(tab)[0] == "You cured one amber bush."

  double_click_land(tab, vec2(50, 112))
  expect deeds(tab).size == 2 and hint(tab).starts_with("Spoil this bush.")

  tap_land(tab, amber_bush)
  wait(200ms)
  tap_land(tab, azure_bush)
  expect deeds(tab)[..2] == ["You spoiled one azure bush.", "You spoiled one amber bush."]

  tab.click("Inspect")
  point_at_land(tab, vec2(50, 112))
  expect hint(tab) == "Inspect Violet 2."
}

test "a double tap leaves a bush harmful" {
  set_time_limit(5m)
  tab = open_phone(390, 760)
  tab.tap("Plant violet")
  touch_land(tab, amber_bush)
  wait(150ms)
  touch_land(tab, amber_bush)
  expect deeds(tab) == ["You spoiled one amber bush."]
}

test "in a mystery a double click is one guess, and leaves the culprit harmful" {
  set_time_limit(5m)
  tab = open_paused()
  tab.click("Solve a mystery")
  wait(250ms)
  var guesses = 0
  while tab.is_visible("Give up") {
    double_click_land(tab, plots[guesses])
    guesses += 1
    expect deeds(tab).size == guesses
    tab.click("Dismiss")
  }

  expect guesses > 1 and deeds(tab)[0] == "You found the harmful bush in {guesses} guesses."
  point_at_land(tab, plots[guesses - 1])
  expect hint(tab).starts_with("Cure this bush.") and tab.texts(css(".verdict")).has("Undetected")
}
