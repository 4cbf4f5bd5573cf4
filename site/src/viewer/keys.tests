// The keys, and where they aim. These tabs have no GPU, so they read what happened from the panel.
import shading { vec2 }
import test_tabs { BrowserTab, becomes_true, css, open_tab, wait }
import ../helpers/driving { open_after, open_page, open_paused, point_at_land, tap_land }
import ../helpers/places { amber_bush }
import ../helpers/reading { amber_verdict, hint, is_zoomed }
import ../world/dice { Dice }
import ../world/land
import ./toolbar

with test_tabs

test "holding P down pauses the world, and leaves it paused" {
  set_time_limit(5m)
  tab = open_tab("/")
  tab.key_down("p")
  tab.key_repeat("p")
  tab.key_up("p")
  expect tab.attribute("Pause", "aria-pressed") == "true"
}

test "each tool's key chooses it" {
  set_time_limit(5m)
  tab = open_tab("/")
  for (key, tool) in [
    ("1", "Plant lime"), ("2", "Plant amber"), ("3", "Plant rose"), ("4", "Plant violet"),
    ("5", "Plant azure"), ("s", "Spoil or cure"), ("o", "Put down a stone"), ("x", "Clear away"),
    ("a", "Follow an ant"), ("i", "Inspect"),
  ] {
    tab.press(key)
    expect tab.attribute(tool, "aria-pressed") == "true"
  }
}

// What's chosen in the toolbar, and how many taps have been refused.
fn effects(tab: BrowserTab) -> (List<Text?>, List<Text>) {
  wait(50ms)
  pressed = toolbar.commands.map(command => tab.attribute(command.label, "aria-pressed"))
  (pressed, tab.texts(css(".toasts")))
}

test "a key that's held down acts once" {
  set_time_limit(5m)
  tab = open_paused()
  tab.press_in(css("canvas"), "left")

  // That leaves a seed in hand for Enter, which can't plant it in the nest.
  for key in toolbar.commands.reversed().map(command => Text(command.keys)) + ["enter"] {
    before = effects(tab)
    tab.key_down(key)
    once = effects(tab)
    tab.key_repeat(key)
    expect once != before and effects(tab) == once
    tab.key_up(key)
  }
}

// The amber bush is due east of the nest.
fn aim_keys_at_amber(tab: BrowserTab) {
  tab.focus(css("canvas"))
  for _ in 0..3 { tab.press("+") }
  for _ in 0..33 { tab.press("right") }
}

test "someone with only a keyboard is told what Enter will do" {
  set_time_limit(5m)
  tab = open_paused()
  aim_keys_at_amber(tab)
  expect hint(tab) == "Spoil this bush. The ants won't be able to tell."

  tab.press("enter")
  expect amber_verdict(tab) == "Undetected"
}

test "Enter spoils or cures a bush just when the hint says so, in any mix of mouse and keys" {
  set_time_limit(5m)
  var dice = Dice(u32(each(1..=3))), deeds = 0
  tab = open_paused()
  tab.click("Spoil or cure")
  aim_keys_at_amber(tab)
  for _ in 0..25 {
    match dice.below(4) {
      0 => point_at_land(tab, dice.in_circle(land.size / 2, 50))
      1 => tab.hover("Guide")
      else => tab.press(["left", "right", "up", "down", "+", "-"][dice.below(6)])
    }

    if hint(tab).contains("this bush") { deeds += 1 }
    tab.press("enter")
    wait(250ms)
    expect tab.count(css(".story li")) == 1 + deeds
  }

  expect 0 < deeds < 25
}

test "a sight marks the middle while the keys are aiming" {
  set_time_limit(5m)
  tab = open_tab("/")
  expect tab.count(css(".sight")) == 0

  tab.press("tab")
  (sight, canvas) = (tab.bounding_box(css(".sight")), tab.bounding_box(css("canvas")))
  expect (sight.x + sight.width / 2.0).is_near(canvas.x + canvas.width / 2.0, 1.0)
  expect (sight.y + sight.height / 2.0).is_near(canvas.y + canvas.height / 2.0, 1.0)

  tab.press("tab")
  expect tab.count(css(".sight")) == 0

  tab.press("shift+tab")
  expect tab.count(css(".sight")) == 1

  tab.hover(css("canvas"))
  expect tab.count(css(".sight")) == 0

  tab.press("left")
  expect tab.count(css(".sight")) == 1

  tab.pointer_down()
  expect tab.count(css(".sight")) == 0
}

test "the keys can lift a stone that the mouse put at the edge of the land" {
  set_time_limit(5m)
  tab = open_paused()
  tab.click("Put down a stone")
  tap_land(tab, vec2(3, 66))
  tab.click("Clear away")
  tab.focus(css("canvas"))
  for _ in 0..3 { tab.press("+") }
  for _ in 0..45 { tab.press("left") }
  expect hint(tab) == "Lift this stone."
}

test "the arrows take the aim to every edge, in a wide window or a tall one" {
  set_time_limit(5m)
  (width, height) = each((2000, 600), (500, 1400))
  tab = open_paused()
  tab.resize(width, height)
  tab.click("Put down a stone")
  tab.focus(css("canvas"))
  for arrow in ["left", "right", "up", "down"] {
    for key in ["0", "+"] + List.filled(10, arrow) + ["enter"] { tab.press(key) }
    expect becomes_true(1s, () => tab.is_visible("That's too near the edge of the clearing."))
    tab.click("Dismiss")
    tab.focus(css("canvas"))
    expect becomes_true(1s, () => not tab.is_visible("That's too near the edge of the clearing."))
  }
}

// ## Who gets the keys

test "the keys zoom on a fresh page, and move after a click, but not while the Guide is open" {
  set_time_limit(5m)
  tab = open_page()
  tab.press("+")
  expect is_zoomed(tab)

  // The middle of the view is then on patch 3, and an arrow takes it to the next.
  tab.click("Inspect")
  tab.click("Zoom in")
  tab.press("down")
  expect hint(tab) == "Inspect patch 3."
  for _ in 0..2 { tab.press("right") }
  expect hint(tab) == "Inspect patch 2."

  tab.click("Show all")
  tab.click("Guide")
  tab.press("+")
  tab.click("Back to the ants")
  expect not is_zoomed(tab)
}

// Presses Tab until the target has the focus.
fn tab_to(tab: BrowserTab, target: Str) {
  for _ in 0..60 {
    tab.press("tab")
    if tab.is_focused(target) { return }
  }

  panic("Tab doesn't reach {target}")
}

test "Enter does what the hint says after a click on a button, until the viewer tabs to one" {
  set_time_limit(5m)
  tab = open_page()
  tab.click("Start over")
  tab.set_frame_rate(4)
  wait(30.5s)
  tab.set_frame_rate(60)
  point_at_land(tab, amber_bush)
  tab.press("enter")
  wait(500ms)
  expect tab.texts(css(".time")) == ["Day 1, 15:00"]
  expect tab.texts(css(".story p"))[0] == "You spoiled one amber bush."

  tab.click("Pause")
  point_at_land(tab, amber_bush)
  tab.press("enter")
  wait(250ms)
  expect tab.texts(css(".story p"))[0] == "You cured one amber bush."
  expect tab.attribute("Pause", "aria-pressed") == "true"

  tab_to(tab, "Guide")
  tab.press("enter")
  wait(250ms)
  expect tab.is_visible("How it works")

  tab.press("escape")
  expect tab.texts(css(".story p"))[0] == "You cured one amber bush."
}

// Zooms, moves to patch 3 and inspects it, and expects nothing else to come of that.
fn expect_keys_to_reach_land(tab: BrowserTab) {
  wait(250ms)
  tab.press("i")
  (chosen, panel) = (effects(tab).0, tab.texts(css(".causes, footer")))
  for key in ["0", "+", "down"] { tab.press(key) }
  expect hint(tab) == "Inspect patch 3."

  tab.press("enter")
  wait(250ms)
  expect tab.texts(css(".inspector h2")) == ["Patch 3"] and tab.has_text(css(".inspector"), "Now")
  expect effects(tab).0 == chosen and tab.texts(css(".causes, footer")) == panel
  expect tab.count(css("dialog")) == 0
  for key in ["0", "escape"] { tab.press(key) }
}

// It takes the buttons from the page where it can, so it covers any that's added beside these.
test "whatever was clicked last, the keys go to the land" {
  set_time_limit(5m)
  tab = open_after(8)
  complaint = css(".story .link")
  tools: List<List<Text>> = toolbar.commands.map(command => [command.label, command.label])
  swatches: List<List<Text>> = tab.texts(css(".swatch")).map(name => [name, name])
  others: List<List<Text>> = [
    [complaint],
    [complaint, "Close the card"],
    [complaint, css(".inspector h2")],
    [css(".entries li:last-child p")],
    ["Zoom in"],
    ["Zoom in", "Zoom in", "Zoom in"],
    ["Zoom in", "Zoom out"],
    ["Zoom in", "Show all"],
    ["Guide", "Back to the ants"],
    ["Start over"],
    ["Solve a mystery"],
    ["Give up", "No, keep watching"],
    ["Give up", "Yes, give up"],
  ]
  for clicks in tools + swatches + others {
    for target in clicks {
      tab.click(target)
      wait(50ms)
    }

    expect_keys_to_reach_land(tab)
  }
}

test "the keys go to the land after a dialog, unless the keys alone opened and closed it" {
  set_time_limit(5m)
  tab = open_paused()
  tab.click("Solve a mystery")
  wait(250ms)
  for (opener, closer) in [("Guide", "Back to the ants"), ("Give up", "No, keep watching")] {
    for (opens_by_keys, closes_by_keys) in [(false, true), (true, false), (true, true)] {
      for (button, is_by_keys) in [(opener, opens_by_keys), (closer, closes_by_keys)] {
        if is_by_keys {
          tab_to(tab, button)
          tab.press("enter")
        } else {
          tab.click(button)
        }

        wait(50ms)
      }

      if opens_by_keys and closes_by_keys {
        expect tab.is_focused(opener)
      } else {
        expect_keys_to_reach_land(tab)
      }
    }
  }
}

test "no key reaches the land while the Guide or a question is open, even if nothing has the focus" {
  set_time_limit(5m)
  tab = open_paused()
  tab.click("Put down a stone")
  tap_land(tab, vec2(62, 18))
  for button in ["Guide", "Start over"] {
    tap_land(tab, land.nest)
    tab.click(button)
    wait(600ms)

    // A notice can still be pressed, and takes the focus with it.
    for target in [css("dialog h2"), "Dismiss"] {
      tab.click(target)
      for key in ["+", "left", "enter", "enter"] { tab.press(key) }
      expect not is_zoomed(tab) and tab.count(css(".sight")) == 0
    }

    tab.press("escape")
    wait(3s)
  }
}

test "someone who has tabbed to the story scrolls it with the arrows, and leaves the land alone" {
  set_time_limit(5m)
  tab = open_after(45)
  point_at_land(tab, amber_bush)
  tab_to(tab, css(".entries"))
  (top, entries) = (tab.bounding_box(css(".earlier")).y, tab.count(css(".story li")))
  for key in ["down", "enter"] { tab.press(key) }
  expect becomes_true(2s, () => tab.bounding_box(css(".earlier")).y < top)
  expect tab.count(css(".sight")) == 0 and tab.count(css(".story li")) == entries
}

test "a button that's tabbed to keeps Enter but not the zoom, until anything is clicked" {
  set_time_limit(5m)
  tab = open_paused()
  tab.click("Inspect")
  for target in [css("canvas"), css("h1"), "Lime"] {
    tab_to(tab, "Lime")
    for key in ["+", "enter"] { tab.press(key) }
    expect is_zoomed(tab) and tab.count(css(".sight")) == 0 and tab.count(css(".causes")) == 1

    tab.press("enter")
    tab.click(target)
    expect_keys_to_reach_land(tab)
  }
}
