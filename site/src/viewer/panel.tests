// These tabs have no GPU. The world runs and the panel follows it all the same.
import test_tabs { BrowserTab, css, open_tab, wait }
import ../helpers/driving { open_after, open_paused, tap_land }
import ../helpers/places { amber_bush }
import ../helpers/reading { bottom_of, story_on }
import ../world/world { World }

with test_tabs

fn shown_area(text: Str) -> Int {
  text.replace(",", "").replace(".", "").replace(" cm² cut", "").to_int() else panic("not an area")
}

test "the panel opens on a healthy garden, with the rose's harm undetected" {
  set_time_limit(5m)
  tab = open_tab("/")
  wait(20ms)
  expect tab.texts(css(".time")) == ["Day 1, 12:00"]
  expect tab.texts(css(".swatch")) == ["Lime", "Amber", "Rose", "Violet", "Azure"]
  expect tab.texts(css(".verdict")) == ["Trusted", "Trusted", "Undetected", "Trusted", "Trusted"]
  expect tab.texts(css(".story p")) == ["The rose bush has turned harmful. No ant knows."]
  expect tab.is_visible("The whole garden is healthy.")
  expect tab.is_visible("This page needs a browser with WebGPU.")
}

test "ninety seconds on, the panel has the world's own figures, and they add up" {
  set_time_limit(5m)
  tab = open_tab("/")
  tab.set_frame_rate(4)
  wait(90.1s)
  tab.click("Pause")
  wait(1s)
  expect tab.texts(css(".time")) == ["Day 1, 21:00"]

  var world = World.opening()
  cut = shown_area(tab.texts(css(".cut"))[0])
  world.run(89)
  while world.habitat.harvest.area_cut < cut { world.step() }
  accounts = world.habitat.harvest.accounts()
  areas = tab.texts(css(".ledger dd")).map(text => shown_area(text))
  expect areas == [accounts.carried, accounts.dropped, accounts.in_garden, accounts.discarded]
  expect areas.sum() == cut
  expect tab.texts(css(".share")) == Species.all.map(species => "{world.shunning(species)}%")
  expect tab.texts(css(".verdict"))[1..3] == ["Wrongly shunned", "Found out"]
  expect tab.count(css(".rivers polygon")) == 5
}

test "Rivers says what it counts and since when, and its scale measures the bands" {
  set_time_limit(5m)
  tab = open_paused()
  wait(250ms)
  expect tab.is_visible("fragments being carried home")
  expect tab.texts(css(".chart :is(.scale, span)")) == ["100 fragments", "Day 1, 12:00", "now"]

  world = World.opening()
  lime = world.ants.count(
    ant => ant.task is :returning and world.habitat.harvest.load(ant.id)?.species == :lime
  )
  (band, scale) = (tab.bounding_box(css(".rivers .lime")), tab.bounding_box(css(".scale")))
  expect lime > 40 and (band.height / scale.height * 100.0).is_near(F64(lime), 1.0)
}

test "time stands still while paused, and goes four times as fast when asked" {
  set_time_limit(5m)
  tab = open_tab("/")
  tab.set_frame_rate(5)
  tab.press("p")
  wait(10s)
  expect tab.texts(css(".time")) == ["Day 1, 12:00"]

  tab.press("f")
  wait(5.3s)
  expect tab.texts(css(".time")) == ["Day 1, 14:00"]
}

test "a mystery hides the verdicts until it's given up, and starting over brings back the rose" {
  set_time_limit(5m)
  tab = open_tab("/")
  tab.set_frame_rate(5)
  tab.click("Solve a mystery")
  wait(1s)
  expect tab.is_visible("One bush is secretly harmful. Watch the ants, and tap it when you know.")
  expect tab.texts(css(".verdict")).sorted()
    == ["Not planted", "Trusted", "Trusted", "Trusted", "Trusted"]

  tab.click("Give up")
  wait(1s)
  tab.click("Yes, give up")
  wait(1s)
  expect tab.texts(css(".verdict")).count(verdict => verdict == "Undetected") == 1

  tab.click("Start over")
  wait(1s)
  expect tab.texts(css(".time")) == ["Day 1, 12:00"]
  expect tab.texts(css(".verdict")) == ["Trusted", "Trusted", "Undetected", "Trusted", "Trusted"]
}

test "the guide opens, lists the keys, and closes" {
  set_time_limit(5m)
  tab = open_tab("/")
  tab.click("Guide")
  expect tab.is_visible("How it works") and tab.has_text(css(".shortcuts"), "Follow an ant")
  expect tab.has_text(css(".shortcuts"), "Inspect") and tab.is_visible("Ask the garden why")
  expect tab.is_visible("Inspect a bush")
  tab.click("Back to the ants")
  expect not tab.is_visible("How it works")
}

test "the guide opens at its top, though it's taller than the window" {
  set_time_limit(5m)
  tab = open_paused()
  tab.click("Guide")
  wait(500ms)
  expect tab.bounding_box(css(".guide h2")).y > 0.0
}

test "the tools and the buttons are in reach in a small window" {
  set_time_limit(5m)
  (width, height) = each((360, 740), (1000, 560))
  tab = open_tab("/")
  tab.resize(width, height)
  wait(50ms)
  expect not tab.overflows_horizontally(css("html"))
  for target in [css(".toolbar"), "Guide", "Zoom in"] {
    box = tab.bounding_box(target)
    expect box.x >= 0.0 and box.x + box.width <= F64(width) and box.y + box.height <= F64(height)
  }
}

// The story's entries that have these words, each with its time.
fn told(tab: BrowserTab, words: Str) -> List<Text> {
  story_on(tab).filter(it => it.contains(words))
}

test "the story has the rose turn hours before it's blamed, at first and after Start over" {
  set_time_limit(5m)
  tab = open_tab("/")
  tab.set_frame_rate(4)
  for _ in 0..2 {
    wait(600ms)
    expect tab.texts(css(".time")) == ["Day 1, 12:00"]
    expect story_on(tab) == ["Day 1, 07:40: The rose bush has turned harmful. No ant knows."]

    wait(62s)
    expect told(tab, "blame rose")
      == ["Day 1, 12:40: Patch 12 is failing, and the gardeners blame rose. They're right."]
    expect told(tab, "refuse amber")
      == ["Day 1, 18:00: Word has spread, and most foragers refuse amber. It's doing no harm."]
    tab.click("Start over")
  }
}

test "by the next morning, the story has the colony forget" {
  set_time_limit(5m)
  story = story_on(open_after(200))
  expect story.size == 9
  expect story[..3] == [
    "Day 2, 07:30: The colony has forgotten its fear of amber.",
    "Day 2, 05:50: The colony has forgotten its fear of rose. It's as harmful as ever.",
    "Day 1, 22:00: The rumor about azure has died away.",
  ]
}

test "the story keeps its latest 30 entries" {
  set_time_limit(5m)
  tab = open_paused()
  tab.set_frame_rate(5)
  for _ in 0..31 {
    tap_land(tab, amber_bush)
    wait(1s)
  }

  story = tab.texts(css(".story p"))
  expect story.size == 30 and not story.any(entry => entry.contains("rose"))
  expect story[0] == "You spoiled one amber bush." and story[29] == "You cured one amber bush."
}

test "at 1300 by 660 the latest three entries are whole, and signs lead to all that's out of sight" {
  set_time_limit(5m)
  tab = open_paused()
  expect not tab.is_visible("Earlier")

  tab.set_frame_rate(4)
  tab.press("f")
  wait(8s)
  for _ in 0..12 {
    wait(5s)
    (entries, story) = (tab.bounding_boxes(css(".story li")), tab.bounding_box(css(".entries")))
    expect entries[0].y >= story.y and bottom_of(entries[2]) <= bottom_of(story) <= entries[3].y
    expect bottom_of(entries[2]) <= tab.bounding_box(css(".dock")).y
    expect tab.is_visible("Earlier") and tab.is_visible(more_below)
  }

  tab.press("p")
  for sign in ["Earlier", more_below] {
    for _ in 0..9 {
      wait(600ms)
      if tab.is_visible(sign) { tab.click(sign) }
    }

    expect not tab.is_visible(sign)
  }

  first = tab.bounding_box(css(".earlier li:last-child"))
  expect bottom_of(first) <= bottom_of(tab.bounding_box(css(".entries")))
  expect bottom_of(tab.bounding_box(css(".ledger"))) <= tab.bounding_box(css(".dock")).y
}

test "on a phone, a sign says that there's more below, and leads to the panel's end" {
  set_time_limit(5m)
  (width, height) = each((390, 760), (360, 500))
  tab = open_paused()
  tab.resize(width, height)
  wait(600ms)
  expect tab.bounding_box(css(".ledger")).y > F64(height)
  expect bottom_of(tab.bounding_box(more_below)) <= tab.bounding_box("Guide").y
  expect bottom_of(tab.bounding_box("Guide")) <= F64(height)

  // A press brings the first thing that was hidden no further than the top of the window.
  (title, dock) = (tab.bounding_box(css("h1")), tab.bounding_box(css(".dock")))
  tab.click(more_below)
  wait(600ms)
  expect 0.0 < title.y - tab.bounding_box(css("h1")).y <= dock.y + 1.0

  if tab.is_visible(more_below) { tab.click(more_below) }
  wait(600ms)
  expect not tab.is_visible(more_below)
  expect bottom_of(tab.bounding_box(css(".ledger"))) <= tab.bounding_box(css(".dock")).y

  tab.scroll_by(css(".ledger"), 0.0, -2000.0)
  wait(600ms)
  expect tab.is_visible(more_below)
}

const more_below = "More below, down to Every fragment"
