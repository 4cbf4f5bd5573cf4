// Double clicks and double taps on the land. These tabs have no GPU, so they read the panel.
import shading { Vec2, vec2 }
import test_tabs { BrowserTab, css, wait }
import ../helpers/driving { open_paused, point_at_land, tap_land, touch_land }
import ../helpers/places { amber_bush, azure_bush }
import ../helpers/reading { card_on, hint }
import ../world/dice { Dice }
import ../world/land
import ./mystery { plots }

with test_tabs

fn double_click_land(tab: BrowserTab, at: Vec2) {
  point_at_land(tab, at)
  tab.double_click(css("canvas"))
}

// The story's entries since the garden began, with the latest first. It waits out a double click.
fn deeds(tab: BrowserTab) -> List<Text> {
  wait(1s)
  told = tab.texts(css(".story p"))
  told[..told.size - 1]
}

test "a double click spoils a bush or plants one, and quick clicks on two bushes spoil both" {
  set_time_limit(5m)
  tab = open_paused()
  double_click_land(tab, amber_bush)
  expect deeds(tab) == ["You spoiled one amber bush."] and hint(tab).starts_with("Cure this bush.")

  tap_land(tab, amber_bush)
  expect deeds(tab)[0] == "You cured one amber bush."

  double_click_land(tab, vec2(50, 112))
  expect deeds(tab).size == 2 and hint(tab).starts_with("Spoil this bush.")

  tap_land(tab, amber_bush)
  wait(200ms)
  tap_land(tab, azure_bush)
  expect deeds(tab)[..2] == ["You spoiled one azure bush.", "You spoiled one amber bush."]

  tab.click("Inspect")
  point_at_land(tab, vec2(50, 112))
  expect hint(tab) == "Inspect Violet 2."
}

test "a double tap leaves a bush harmful" {
  set_time_limit(5m)
  tab = open_paused(width: 390, height: 760, is_touch: true)
  tab.tap("Plant violet")
  touch_land(tab, amber_bush)
  wait(150ms)
  touch_land(tab, amber_bush)
  expect deeds(tab) == ["You spoiled one amber bush."]
}

test "in a mystery a double click is one guess, and leaves the culprit harmful" {
  set_time_limit(5m)
  tab = open_paused()
  tab.click("Solve a mystery")
  wait(250ms)
  var guesses = 0
  while tab.is_visible("Give up") {
    double_click_land(tab, plots[guesses])
    guesses += 1
    expect deeds(tab).size == guesses
    tab.click("Dismiss")
  }

  expect guesses > 1 and deeds(tab)[0] == "You found the harmful bush in {guesses} guesses."
  point_at_land(tab, plots[guesses - 1])
  expect hint(tab).starts_with("Cure this bush.") and tab.texts(css(".verdict")).has("Undetected")
}

const stone_pair = vec2(65, 18)

// Every tool, on each kind of thing that it acts on. The two stones overlap between their middles.
const uses: List<(Text, Vec2)> = [
  ("Plant lime", vec2(50, 112)),
  ("Plant lime", land.nest),
  ("Plant lime", amber_bush),
  ("Spoil or cure", amber_bush),
  ("Put down a stone", stone_pair - vec2(3, 0)),
  ("Put down a stone", stone_pair + vec2(3, 0)),
  ("Clear away", stone_pair),
  ("Clear away", azure_bush),
  ("Inspect", land.patch_center(6)),
  ("Inspect", amber_bush),
  ("Follow an ant", land.nest),
]

// What the page shows, and whether there's a stone.
fn outcome(tab: BrowserTab) -> (Text, Text) {
  tab.click("Clear away")
  point_at_land(tab, stone_pair)
  (hint(tab), tab.screen())
}

test "with any tool, a quick run of taps on one spot does just what one tap does" {
  set_time_limit(5m)
  is_finger = each(false, true)
  var dice = Dice(if is_finger { 1 } else { 2 })
  (once, again) = (open_paused(is_touch: true), open_paused(is_touch: true))
  for (tool, at) in uses {
    once.click(tool)
    tap_land(once, at)
    again.click(tool)
    for k in 0..2 + dice.below(2) {
      place = if k == 0 { at } else { dice.in_circle(at, 1) }
      if is_finger { touch_land(again, place) } else { tap_land(again, place) }
      wait(1ms * dice.below(480))
    }

    wait(700ms)
    expect outcome(again) == outcome(once)
  }
}

test "quick taps on two things both count, even where they're only a few pixels apart" {
  set_time_limit(5m)
  tab = open_paused(width: 320, height: 568, is_touch: true)
  tab.tap("Inspect")
  for (first, second) in [(0, 1), (11, 12), (12, 11)] {
    touch_land(tab, land.patch_center(first))
    wait(100ms)
    touch_land(tab, land.patch_center(second))
    expect card_on(tab)[0] == "Patch {second + 1}"
    wait(1s)
  }

  // Both stones have gone if there's room for a bush.
  stones = [vec2(48, 45), vec2(58, 45)]
  for (tool, gap) in [("Put down a stone", 1s), ("Clear away", 100ms)] {
    tab.tap(tool)
    for at in stones {
      touch_land(tab, at)
      wait(gap)
    }
  }

  tab.tap("Plant lime")
  touch_land(tab, vec2(53, 45))
  expect deeds(tab).is_empty() and tab.count(css(".toast")) == 0
}

test "a second click on one spot counts if the viewer has changed tools since the first" {
  set_time_limit(5m)
  tab = open_paused()
  tap_land(tab, amber_bush)
  wait(50ms)
  tab.press("s")
  tap_land(tab, amber_bush)
  wait(50ms)
  tab.click("Inspect")
  tap_land(tab, amber_bush)
  expect deeds(tab).size == 2 and card_on(tab)[0] == "Amber 1"
}
