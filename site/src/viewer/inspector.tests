// The cards, as the page shows them. These tabs have no GPU.
import shading { Vec2, vec2 }
import test_tabs { BrowserTab, becomes_true, css, wait }
import ../helpers/driving { open_after, open_paused, run_for, touch_land, use_tool }
import ../helpers/places { amber_bush, lime_bush, rose_bush, second_lime_bush }
import ../helpers/reading { card_on, hint, marks_on }
import ../rules/harvest { patch_count }
import ../rules/species { Species }
import ../world/land
import ../world/world { World }
import ./mystery { plots }

with test_tabs

fn inspect(tab: BrowserTab, number: Int) -> List<Text> {
  use_tool(tab, "Inspect", land.patch_center(number - 1))
  card_on(tab)
}

test "while paused, Inspect opens one patch's card at a time, and Start over just closes it" {
  set_time_limit(5m)
  tab = open_paused()
  expect inspect(tab, 1)
    == ["Patch 1", "Now, Day 1, 12:00", "Not failing.", "Rose 1 67/67/44", "Amber 1 19/19/0"]
  expect tab.texts(css(".inspector th")) == ["Bush", "Fragments", "Last 5 h", "Harmful"]
  expect inspect(tab, 7)[3..] == ["Violet 1 6/6/0", "Lime 2 4/4/0", "Lime 1 1/1/0"]
  expect inspect(tab, 18)
    == ["Patch 18", "Now, Day 1, 12:00", "Not failing.", "This patch is empty."]
  expect hint(tab) == "Inspect patch 18."

  use_tool(tab, "Inspect", land.nest)
  expect card_on(tab)[0] == "Patch 18" and hint(tab).starts_with("Tap a patch")

  tab.click("Start over")
  expect card_on(tab).is_empty() and tab.count(css("dialog")) == 0
}

test "an open card keeps a row whose bush is cured and pulled up, and ignores its successor" {
  set_time_limit(5m)
  tab = open_paused()
  before = inspect(tab, 1)
  use_tool(tab, "Spoil or cure", rose_bush)
  expect card_on(tab) == before and tab.texts(css(".story p"))[0] == "You cured one rose bush."

  expect marks_on(tab) == ["Patch 1 at 106, 60", "Rose 1 at 172, 24", "Amber 1 at 175, 60"]

  use_tool(tab, "Clear away", rose_bush)
  expect marks_on(tab) == ["Patch 1 at 106, 60", "Amber 1 at 175, 60"]
  expect card_on(tab)[3..] == ["Rose 1 pulled up 67/67/44", "Amber 1 19/19/0"]

  use_tool(tab, "Plant rose", rose_bush)
  expect hint(tab).starts_with("Spoil this bush.")
  expect marks_on(tab) == ["Patch 1 at 106, 60", "Amber 1 at 175, 60"]
  expect card_on(tab)[3..] == ["Rose 1 pulled up 67/67/44", "Amber 1 19/19/0"]

  // It lasts as long as its garden does.
  tab.click("Start over")
  wait(600ms)
  tab.press("escape")
  expect card_on(tab)[0] == "Patch 1"

  tab.click("Start over")
  wait(600ms)
  tab.click("Yes, start over")
  expect card_on(tab).is_empty()
}

test "the marks stay on the patch and its bushes as the view zooms, and go with the card" {
  set_time_limit(5m)
  tab = open_paused()
  _ = inspect(tab, 7)
  expect marks_on(tab)
    == ["Patch 7 at 77, 61", "Violet 1 at 24, 22", "Lime 2 at 104, 14", "Lime 1 at 18, 84"]

  // That's twice as far from the middle, which is at (96, 66).
  tab.click("Zoom in")
  expect marks_on(tab)[..3] == ["Patch 7 at 59, 56", "Violet 1 at -48, -22", "Lime 2 at 112, -38"]

  tab.click("Close the card")
  expect marks_on(tab).is_empty()
}

test "a patch's card is live, and gives the blame once the patch is failing" {
  set_time_limit(5m)
  tab = open_paused()
  expect inspect(tab, 12)[2] == "Not failing."

  tab.set_frame_rate(5)
  tab.click("Pause")
  wait(7s)
  expect card_on(tab)[..3]
    == ["Patch 12", "Now, Day 1, 12:40", "Failing. Blame: rose 80%, amber 21%"]

  tab.click("Close the card")
  expect card_on(tab).is_empty()
}

test "a failing patch that has nothing recent blames no color" {
  set_time_limit(5m)
  tab = open_after(50)
  expect inspect(tab, 1)[2..]
    == ["Failing. Nothing is recent, so no color is blamed.", "Rose 1 12/0/12"]
  expect tab.texts(css(".health")) == ["Failing patches: 5 of 18"]
}

test "the keys alone open every patch's card, and close it" {
  set_time_limit(5m)
  tab = open_paused()
  tab.focus(css("canvas"))
  for key in ["i", "+", "+", "+"] { tab.press(key) }

  // At this zoom, an arrow moves the aim by this much.
  step = vec2(2.4, 1.65)
  var aim = land.size / 2
  for patch in 0..patch_count {
    away = (land.patch_center(patch) - aim) / step
    (across, down) = (away.x.to_int_clamped(-99, 99), away.y.to_int_clamped(-99, 99))
    for _ in 0..across.abs() {
      tab.press(if across > 0 { "right" } else { "left" })
    }

    for _ in 0..down.abs() {
      tab.press(if down > 0 { "down" } else { "up" })
    }

    aim += vec2(F32(across), F32(down)) * step
    tab.press("enter")
    expect card_on(tab)[0] == "Patch {patch + 1}"
  }

  tab.press("escape")
  expect card_on(tab).is_empty()
}

test "on a phone, a finger opens a card that's all in view, and hides none of the land" {
  set_time_limit(5m)
  tab = open_paused(width: 360, height: 740, is_touch: true)
  tab.tap("Inspect")
  touch_land(tab, land.patch_center(6))
  expect card_on(tab)[3..] == ["Violet 1 6/6/0", "Lime 2 4/4/0", "Lime 1 1/1/0"]

  card = tab.bounding_box(css(".inspector"))
  expect not card.overlaps(tab.bounding_box(css("canvas"))) and card.y + card.height <= 740.0
  expect not tab.overflows_horizontally(css("html"))
    and not tab.overflows_horizontally(css(".rows"))

  tab.tap("Close the card")
  expect card_on(tab).is_empty()
}

const amber_entry = "See the complaint about amber, Day 1, 15:00"

test "an entry that blames a color opens its complaint, in place of a patch's card" {
  set_time_limit(5m)
  tab = open_after(31)
  _ = inspect(tab, 1)
  tab.click("See the complaint about rose, Day 1, 12:40")
  expect card_on(tab) == [
    "Patch 12",
    "Complaint of Day 1, 12:40",
    "Was failing. Blame: rose 80%, amber 21%",
    "Amber had nothing harmful there, but Rose 1 had.",
    "Rose 1 66/65/48",
    "Amber 1 17/17/0",
  ]
  expect marks_on(tab) == ["Patch 12 at 113, 54", "Rose 1 at 172, 24", "Amber 1 at 175, 60"]

  // The keys go to the card, and come back.
  tab.press_in(amber_entry, "enter")
  expect card_on(tab)[2..] == [
    "Was failing. Blame: amber 39%, azure 36%, rose 25%, lime 2%",
    "Amber, azure and lime had nothing harmful there, but Rose 1 had.",
    "Amber 1 21/21/0",
    "Azure 1 19/19/0",
    "Rose 1 13/13/13",
    "Lime 1 2/1/0",
  ]
  expect tab.is_focused(css(".inspector"))
  tab.press("escape")
  expect card_on(tab).is_empty() and tab.is_focused(amber_entry)

  // An Enter that's held on Close doesn't go on to open it again.
  tab.press("enter")
  expect card_on(tab)[0] == "Patch 3"
  tab.focus("Close the card")
  tab.key_down("enter")
  wait(600ms)
  tab.key_repeat("enter")
  tab.key_up("enter")
  expect card_on(tab).is_empty()

  tab.click(amber_entry)
  expect inspect(tab, 7)[..2] == ["Patch 7", "Now, Day 1, 15:00"]

  tab.click(amber_entry)
  tab.click("Solve a mystery")
  expect card_on(tab).is_empty() and tab.is_visible("Give up")
}

test "the followed ant's card traces each aversion, and opens its complaint beside it" {
  set_time_limit(5m)
  var world = World.opening()
  world.run(80)
  tab = open_after(80)
  use_tool(tab, "Follow an ant", world.ants[170].at)
  wait(250ms)
  expect tab.texts(css(".portrait h2")) == ["Forager 171"]
  expect tab.texts(css(".grudge p")).map(text => Text(text.cut('.').0))
    == ["Shuns amber", "Shuns rose", "Doubts azure"]
  expect tab.texts(css(".grudge button")) == [
    "Patch 4, Day 1, 17:50, 3 tellings",
    "Patch 12, Day 1, 16:50, 2 tellings",
    "Patch 3, Day 1, 17:10, 3 tellings",
  ]

  tab.click(css(".grudge.azure button"))
  expect card_on(tab)[..2] == ["Patch 3", "Complaint of Day 1, 17:10"]

  tab.click(css(".grudge.rose button"))
  expect card_on(tab)[..2] == ["Patch 12", "Complaint of Day 1, 16:50"]
  expect tab.count(css(".portrait")) == 1

  // On a phone, her card leaves her in view, and scrolls to its last link.
  tab.resize(360, 640)
  portrait = tab.bounding_box(css(".portrait"))
  expect portrait.y + portrait.height < tab.bounding_box(css("canvas")).height / 2.0 - 10.0

  tab.click(css(".grudge.azure button"))
  expect card_on(tab)[0] == "Patch 3"
}

test "choosing a color lists the patches behind its shunning, and each opens a complaint" {
  set_time_limit(5m)
  tab = open_after(80)
  expect tab.texts(css(".time")) == ["Day 1, 20:00"]

  lines = css(".causes :is(p, li)")
  tab.click("Amber")
  expect tab.texts(lines)
    == ["521 foragers shun amber:", "266 because of patch 4", "255 because of patch 13"]

  tab.click("266 because of patch 4")
  expect card_on(tab) == [
    "Patch 4",
    "Complaint of Day 1, 17:50",
    "Was failing. Blame: amber 80%, rose 20%",
    "Amber had nothing harmful there, but Rose 1 had.",
    "Amber 1 27/24/0",
    "Rose 1 10/6/10",
  ]

  // The first line has room for "Rose", but not for its number.
  name = tab.bounding_box(css(".inspector .bush-name"))
  expect tab.texts(css(".inspector .bush-name")) == ["Rose 1"] and name.height < 20.0
  expect name.x == tab.bounding_box(css(".blame")).x

  tab.click("Rose")
  expect tab.texts(lines)
    == ["550 foragers shun rose:", "417 because of patch 12", "133 because of patch 1"]

  tab.click("Lime")
  expect tab.texts(lines) == ["No forager shuns lime."]

  tab.click("Lime")
  expect tab.texts(lines).is_empty()
}

test "the page's complaint says that an amber that was only just spoiled had done no harm" {
  set_time_limit(5m)
  tab = open_after(20)
  use_tool(tab, "Spoil or cure", amber_bush)
  run_for(tab, 36)
  tab.click("Amber")
  tab.click("1 because of patch 13")
  expect card_on(tab)[3..] == [
    "Amber 1's harmful fragments were too new to have done harm, and the harm came from Rose 1.",
    "Amber 1 62/49/2",
    "Rose 1 17/14/17",
  ]
}

test "the story's complaint tells the innocent from the too new, and both from the culprit" {
  set_time_limit(5m)
  tab = open_paused()
  use_tool(tab, "Spoil or cure", amber_bush)
  run_for(tab, 31)
  tab.click(amber_entry)
  expect card_on(tab)[0] == "Patch 3"
  expect card_on(tab)[3..] == [
    "Azure and lime had nothing harmful there. Amber 1's harmful fragments were too new to have done harm, and the harm came from Rose 1.",
    "Amber 1 21/21/4",
    "Azure 1 19/19/0",
    "Rose 1 13/13/13",
    "Lime 1 2/1/0",
  ]
}

test "in a mystery a card names no bush and no harm, until the viewer gives up" {
  set_time_limit(5m)
  tab = open_paused()
  tab.click("Solve a mystery")
  wait(250ms)
  expect tab.texts(css(".story p"))[0].starts_with("One bush is harmful.")

  tab.set_frame_rate(4)
  tab.press("f")
  expect becomes_true(30s, () => tab.count(css(".story .link")) > 0)
  tab.press("p")
  tab.set_frame_rate(60)
  wait(500ms)
  tab.click(css(".story .link"))
  hidden = card_on(tab)
  expect tab.texts(css(".inspector th")) == ["Color", "Fragments", "Last 5 h"]
  expect tab.texts(css(".rows .leaf")).all(name => Species.all.any(it => it.label == name))
  expect hidden.size > 3 and not tab.has_text(css(".inspector"), "arm") and marks_on(tab).size == 1

  tab.click("Give up")
  wait(600ms)
  tab.click("Yes, give up")
  expect card_on(tab)[..3] == hidden[..3] and tab.has_text(css(".inspector"), "Harmful")
  told = tab.texts(css(".story p"))[0]
  culprit = told.strip_prefix("You gave up. The harmful bush was ")?.strip_suffix(".")
    else panic("it isn't named")
  expect tab.texts(css(".story .bush-name")) == ["{culprit}."]
  expect card_on(tab)[3].contains(culprit) and marks_on(tab).any(mark => mark.starts_with(culprit))
}

test "a new garden's first frame has none of the old one's links" {
  set_time_limit(5m)
  tab = open_after(8)
  wait(each(0ms, 100ms))
  expect tab.count(css(".link")) == 1
  tab.click("Start over")
  wait(20ms)
  expect tab.count(css(".link")) == 0
}

// ## A bush's card

const opening_rose_rows: List<Text> = [
  "Patch 1 67/67/44", "Patch 12 52/52/26", "Patch 13 14/13/0", "Patch 2 9/9/7", "Patch 3 6/6/6",
  "Patch 4 4/4/4",
]

const opening_rose_patches: List<Text> = [
  "1 at 106, 60", "12 at 113, 54", "13 at 115, 63", "2 at 103, 69", "3 at 93, 71", "4 at 86, 64",
]

const no_leaves = "None of its leaves are in the garden."

fn inspect_bush(tab: BrowserTab, at: Vec2) -> List<Text> {
  use_tool(tab, "Inspect", at)
  card_on(tab)
}

test "while paused, Inspect opens a bush's card in place of any other, and it isn't a change" {
  set_time_limit(5m)
  tab = open_paused()
  _ = inspect(tab, 1)
  expect inspect_bush(tab, rose_bush)
    == ["Rose 1", "Now, Day 1, 12:00", "Harmful."] + opening_rose_rows
  expect tab.texts(css(".inspector th")) == ["Patch", "Fragments", "Last 5 h", "Harmful"]
  expect hint(tab) == "Inspect Rose 1."
  expect marks_on(tab) == ["Rose 1 at 172, 24"] + opening_rose_patches

  expect inspect_bush(tab, second_lime_bush) == [
    "Lime 2", "Now, Day 1, 12:00", "Wholesome.",
    "Patch 10 81/76/0", "Patch 11 80/78/0", "Patch 6 56/56/0", "Patch 8 11/10/0", "Patch 7 4/4/0",
    "Patch 9 2/2/0", "Patch 5 1/1/0",
  ]
  expect inspect_bush(tab, lime_bush) == [
    "Lime 1", "Now, Day 1, 12:00", "Wholesome.", "Patch 17 49/47/0", "Patch 16 46/46/0",
    "Patch 3 3/3/0", "Patch 7 1/1/0",
  ]
  expect hint(tab) == "Inspect Lime 1."
  expect inspect(tab, 7)[0] == "Patch 7" and tab.count(css(".inspector")) == 1
  expect marks_on(tab)[0] == "Patch 7 at 77, 61" and tab.count(css(".fed")) == 0

  expect inspect_bush(tab, rose_bush)[0] == "Rose 1"
  tab.click("Close the card")
  expect card_on(tab).is_empty()

  expect inspect_bush(tab, rose_bush)[0] == "Rose 1"
  tab.click("Start over")
  expect card_on(tab).is_empty() and tab.count(css("dialog")) == 0
}

test "a bush's open card follows its leaves until there are none" {
  set_time_limit(5m)
  tab = open_paused()
  _ = inspect_bush(tab, rose_bush)
  run_for(tab, 80)
  expect card_on(tab) == ["Rose 1", "Now, Day 1, 20:00", "Harmful.", "Patch 13 7/3/7"]

  run_for(tab, 20)
  expect card_on(tab) == ["Rose 1", "Now, Day 1, 22:00", "Harmful.", no_leaves]
  expect marks_on(tab) == ["Rose 1 at 172, 24"]
}

test "a bush's open card says when it's cured" {
  set_time_limit(5m)
  tab = open_paused()
  _ = inspect_bush(tab, rose_bush)
  use_tool(tab, "Spoil or cure", rose_bush)
  expect card_on(tab)[2..] == ["Wholesome."] + opening_rose_rows

  run_for(tab, 40)
  expect card_on(tab).has("Patch 13 18/18/9")
}

test "a bush's open card outlasts it, and isn't its successor's" {
  set_time_limit(5m)
  tab = open_paused()
  _ = inspect_bush(tab, rose_bush)
  use_tool(tab, "Clear away", rose_bush)
  use_tool(tab, "Plant rose", rose_bush)
  expect card_on(tab) == ["Rose 1", "Now, Day 1, 12:00", "Pulled up."] + opening_rose_rows
  expect marks_on(tab) == opening_rose_patches

  expect inspect_bush(tab, rose_bush) == ["Rose 2", "Now, Day 1, 12:00", "Wholesome.", no_leaves]

  run_for(tab, 40)
  expect card_on(tab)[3..] == ["Patch 13 3/3/0"]
}

test "each patch's number is inside its own ring, and covers no other, in any window" {
  set_time_limit(5m)
  for one in 0..patch_count {
    for other in 0..one {
      expect (land.patch_center(one) - land.patch_center(other)).length() > land.patch_radius * 2
    }
  }

  tab = open_after(40)
  _ = inspect_bush(tab, amber_bush)
  for (width, height, least_size) in [(1300, 660, 14.0), (390, 760, 10.0), (320, 568, 8.0)] {
    tab.resize(width, height)
    wait(250ms)
    expect tab.texts(css(".fed span")) == ["2", "13", "4", "3", "6", "12", "18", "1", "11"]

    (numbers, rings) = (tab.bounding_boxes(css(".fed span")), tab.bounding_boxes(css(".fed")))
    for k, number in numbers {
      expect number.height >= least_size and number.width.hypot(number.height) <= rings[k].width
      expect not numbers[..k].any(other => other.overlaps(number))
    }
  }
}

// The patches whose rows are wholly in sight, below the table's heading and inside the window.
fn rows_in_sight(tab: BrowserTab, window_height: Int) -> List<Text> {
  (heading, table) = (tab.bounding_box(css(".rows th:first-child")), tab.bounding_box(css(".rows")))
  (top, bottom) = (heading.y + heading.height, min(table.y + table.height, F64(window_height)))
  cells = css(".rows td:first-child")
  (names, boxes) = (tab.texts(cells), tab.bounding_boxes(cells))
  List
    .filled_by(names.size, k => k)
    .filter(k => boxes[k].y >= top - 1.0 and boxes[k].y + boxes[k].height <= bottom + 1.0)
    .map(k => names[k])
}

test "all of a bush's rows are in sight, or a sign leads to each, and none of the land is hidden" {
  set_time_limit(5m)
  tab = open_after(40)
  expect inspect_bush(tab, amber_bush) == [
    "Amber 1", "Now, Day 1, 16:00", "Wholesome.", "Patch 2 64/47/0", "Patch 13 63/63/0",
    "Patch 4 failing 32/32/0", "Patch 3 failing 20/18/0", "Patch 6 9/9/0", "Patch 12 failing 5/4/0",
    "Patch 18 5/5/0", "Patch 1 failing 1/0/0", "Patch 11 1/1/0",
  ]

  for (width, height, fits) in [(1300, 660, true), (390, 760, true), (360, 500, false)] {
    tab.resize(width, height)
    wait(600ms)
    expect not tab.bounding_box(css(".inspector")).overlaps(tab.bounding_box(css("canvas")))
    expect not tab.overflows_horizontally(css(".rows")) and tab.is_visible("More patches") != fits

    var seen = Set.of(rows_in_sight(tab, height))
    for _ in 0..9 {
      if not tab.is_visible("More patches") { break }
      tab.click("More patches")
      wait(600ms)
      for row in rows_in_sight(tab, height) { seen.add(row) }
    }

    expect seen.size == 9 and not tab.is_visible("More patches")
  }

  // The keys get back to the first row.
  expect not rows_in_sight(tab, 500).has("Patch 2")
  tab.focus("Close the card")
  for key in ["tab", "home"] { tab.press(key) }
  expect becomes_true(2s, () => rows_in_sight(tab, 500).has("Patch 2"))
}

test "on a phone, a finger opens a bush's card, and the buttons stay in view below it" {
  set_time_limit(5m)
  tab = open_paused(width: 390, height: 760, is_touch: true)
  tab.tap("Inspect")
  touch_land(tab, rose_bush)
  expect card_on(tab) == ["Rose 1", "Now, Day 1, 12:00", "Harmful."] + opening_rose_rows

  guide = tab.bounding_box("Guide")
  expect rows_in_sight(tab, 760).size == 6 and guide.y + guide.height <= 760.0

  tab.tap("Close the card")
  expect card_on(tab).is_empty()
}

test "the keys alone open a bush's card, and close it" {
  set_time_limit(5m)
  tab = open_paused()
  tab.focus(css("canvas"))
  for key in ["i", "+"] { tab.press(key) }
  for _ in 0..8 { tab.press("right") }
  wait(50ms)
  expect hint(tab) == "Inspect Amber 1."

  tab.press("enter")
  expect card_on(tab)[0] == "Amber 1"

  tab.press("escape")
  expect card_on(tab).is_empty()
}

test "in a mystery a bush's card only names it, and accuses no one, until the viewer gives up" {
  set_time_limit(5m)
  tab = open_paused()
  tab.click("Solve a mystery")
  wait(250ms)
  for plot in plots {
    expect inspect_bush(tab, plot)[2..]
      == ["Its harm, and the patches that it feeds, are hidden until the mystery is over."]
    expect tab.texts(css(".marks span")) == tab.texts(css(".inspector h2"))
  }

  name = card_on(tab)[0]
  expect hint(tab) == "Inspect {name}." and tab.count(css(".story p")) == 1

  tab.click("Give up")
  wait(600ms)
  tab.click("Yes, give up")
  shown = card_on(tab)
  is_culprit = tab.texts(css(".story p"))[0].ends_with("{name}.")
  expect shown[0] == name and shown[2] == if is_culprit { "Harmful." } else { "Wholesome." }
  expect tab.count(css(".fed")) == shown.size - 3 > 0
}
