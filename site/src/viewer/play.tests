// Start over, Solve a mystery and Give up, and the notices that answer a tap. These tabs have no
// GPU, so they read the panel.
import shading { Vec2, vec2 }
import test_tabs { BrowserTab, css, wait }
import ../helpers/driving { open_after, open_paused, point_at_land, tap_land, use_tool }
import ../helpers/places { amber_bush, lime_bush, rose_bush }
import ../helpers/reading { hint }
import ../world/land
import ../world/world { World }
import ./mystery { plots }

with test_tabs

const open_ground = vec2(62, 18)

test "a double click on Solve a mystery leaves a stone and its garden where they were" {
  set_time_limit(5m)
  tab = open_paused()
  tab.click("Put down a stone")
  tap_land(tab, open_ground)
  tab.double_click("Solve a mystery")
  wait(1s)
  tab.press("escape")
  wait(1s)
  expect tab.texts(css(".story p")) == ["The rose bush has turned harmful. No ant knows."]

  tab.click("Clear away")
  point_at_land(tab, open_ground)
  expect hint(tab) == "Lift this stone."
}

type Press = click | double_click | held_enter

fn press(tab: BrowserTab, button: Str, how: Press) {
  match how {
    :click => tab.click(button)
    :double_click => tab.double_click(button)
    :held_enter => {
      tab.focus(button)
      tab.key_down("enter")
      for _ in 0..7 {
        wait(150ms)
        tab.key_repeat("enter")
      }

      tab.key_up("enter")
    }
  }

  wait(600ms)
}

// The time, the verdicts, the story, the ledger and the buttons.
fn panel(tab: BrowserTab) -> List<Text> {
  wait(250ms)
  tab.texts(css("aside"))
}

// Lets the clock move on, so that the panel isn't a new garden's.
fn watch_awhile(tab: BrowserTab) {
  tab.click("Pause")
  wait(2s)
  tab.click("Pause")
}

type Stake = planted | spoiled | cured | pulled_up | stone | mystery

fn put_at_stake(tab: BrowserTab, stake: Stake) {
  match stake {
    :planted => use_tool(tab, "Plant azure", open_ground)
    :spoiled => use_tool(tab, "Spoil or cure", amber_bush)
    :cured => use_tool(tab, "Spoil or cure", rose_bush)
    :pulled_up => use_tool(tab, "Clear away", amber_bush)
    :stone => use_tool(tab, "Put down a stone", open_ground)
    :mystery => press(tab, "Solve a mystery", :click)
  }
}

// It takes the buttons from the page, so it covers any that's added beside these.
test "no button loses a changed garden or a mystery by itself, however it's pressed" {
  set_time_limit(5m)
  tab = open_paused()
  put_at_stake(tab, each(Stake.all))
  watch_awhile(tab)
  before = panel(tab)
  for button in tab.texts(css("aside footer button")) {
    for how in Press.all {
      press(tab, button, how)
      expect tab.count(css("dialog")) == 1

      tab.press("escape")
      expect panel(tab) == before and tab.count(css("dialog")) == 0
    }
  }
}

test "the panel's other buttons ask nothing, and leave a changed garden as it was" {
  set_time_limit(5m)
  tab = open_after(20)
  put_at_stake(tab, :stone)
  before = panel(tab)
  for button in tab.texts(css(".swatch")) { press(tab, button, :click) }
  press(tab, "Rose", :click)
  for link in [css(".causes li:first-child button"), css(".story .link")] {
    press(tab, link, :double_click)
    expect tab.count(css(".inspector")) == 1 and tab.count(css("dialog")) == 0

    press(tab, "Close the card", :double_click)
    expect tab.count(css(".inspector")) == 0
  }

  press(tab, "Rose", :click)
  expect panel(tab) == before
  expect question_for(tab, "Start over")[0] == "Start over?"
}

test "a question never covers the buttons that ask it, where a second click would answer it" {
  set_time_limit(5m)
  tab = open_paused()
  put_at_stake(tab, :mystery)
  for (width, height) in [(1300, 660), (900, 170), (360, 740), (400, 170)] {
    tab.resize(width, height)
    buttons = tab.bounding_boxes(css("aside footer button"))
    press(tab, "Start over", :click)
    question = tab.bounding_box(css("dialog"))
    expect buttons.size == 3 and not buttons.any(button => button.overlaps(question))
    tab.click("No, keep watching")
  }
}

// The question that a click on a button brings up, if there's one.
fn question_for(tab: BrowserTab, button: Str) -> List<Text> {
  press(tab, button, :click)
  tab.texts(css("dialog :is(h2, p)"))
}

test "looking about, or a tap that's refused, leaves nothing for Start over to ask about" {
  set_time_limit(5m)
  tab = open_paused()
  opening = panel(tab)
  use_tool(tab, "Plant lime", land.nest)
  expect tab.is_visible("That's too near the nest.")

  use_tool(tab, "Clear away", open_ground)
  use_tool(tab, "Follow an ant", World.opening().ants[0].at)
  watch_awhile(tab)
  tab.click("Zoom in")
  expect panel(tab) != opening and tab.count(css(".portrait")) == 1

  expect question_for(tab, "Start over").is_empty()
  expect panel(tab) == opening and tab.count(css(".portrait")) == 0
}

test "Start over keeps a planted bush until the viewer agrees, and then has nothing to ask" {
  set_time_limit(5m)
  tab = open_paused()
  opening = panel(tab)
  put_at_stake(tab, :planted)
  watch_awhile(tab)
  before = panel(tab)
  expect question_for(tab, "Start over")
    == ["Start over?", "You'll lose this garden, and your changes to its bushes and stones."]

  tab.click("No, keep watching")
  point_at_land(tab, open_ground)
  expect panel(tab) == before and hint(tab).starts_with("Spoil this bush.")

  press(tab, "Start over", :click)
  press(tab, "Yes, start over", :click)
  point_at_land(tab, open_ground)
  expect panel(tab) == opening and opening != before and hint(tab) == "Plant azure here."
  expect question_for(tab, "Start over").is_empty()

  // That yes was for the last garden.
  put_at_stake(tab, :planted)
  expect question_for(tab, "Solve a mystery")[0] == "Start a mystery?"
  tab.press("escape")
  expect not is_secret_kept(tab)
}

// The verdicts only say "Undetected" of a bush whose spots are showing.
fn is_secret_kept(tab: BrowserTab) -> Bool {
  wait(250ms)
  is_told = tab.texts(css(".verdict")).has("Undetected")
  expect tab.is_visible("Give up") != is_told
  not is_told
}

test "on the untouched opening, any press on Solve a mystery starts one, and does no more" {
  set_time_limit(5m)
  tab = open_paused()
  press(tab, "Solve a mystery", each(Press.all))
  expect is_secret_kept(tab) and tab.count(css("dialog")) == 0
}

test "a mystery lasts until the viewer agrees to give up, and the next then starts at once" {
  set_time_limit(5m)
  tab = open_paused()
  put_at_stake(tab, :mystery)
  before = panel(tab)
  expect question_for(tab, "Start over")
    == ["Start over?", "You'll lose this mystery, and never learn which bush is harmful."]
  tab.click("No, keep watching")
  expect question_for(tab, "Give up")
    == ["Give up?", "The spots will show, so you'll lose the chance to solve this mystery."]
  tab.click("No, keep watching")
  expect panel(tab) == before and is_secret_kept(tab)

  // An accusation isn't a change.
  use_tool(tab, "Spoil or cure", plots[0])
  press(tab, "Give up", :click)
  expect tab.texts(css(".story p"))[0].starts_with("You accused an innocent")
  press(tab, "Yes, give up", :held_enter)
  expect not is_secret_kept(tab) and tab.count(css("dialog")) == 0
  expect question_for(tab, "Solve a mystery").is_empty() and is_secret_kept(tab)
}

test "time stands still while a question is open, and goes on after a no" {
  set_time_limit(5m)
  tab = open_paused()
  put_at_stake(tab, :stone)
  tab.click("Fast forward")
  press(tab, "Start over", :click)
  wait(10s)
  tab.press("escape")
  wait(50ms)
  expect tab.texts(css(".time")) == ["Day 1, 12:00"]

  // An hour now takes two and a half seconds, and the panel can be a fifth of one behind.
  wait(2.75s)
  expect tab.texts(css(".time")) == ["Day 1, 13:00"]
}

test "a double click on No doesn't use the tool on the land behind it" {
  set_time_limit(5m)
  tab = open_paused()
  put_at_stake(tab, :stone)
  press(tab, "Start over", :click)
  press(tab, "No, keep watching", :double_click)
  expect tab.texts(css(".toast")).is_empty()

  tab.click("Clear away")
  point_at_land(tab, vec2(130, 70))
  expect hint(tab) != "Lift this stone."
}

test "no button that lies over the land, and goes when it's pressed, lets a double click through" {
  set_time_limit(5m)
  button = each("Yes, start over", "Back to the ants", "Stop following", "Dismiss")
  tab = open_paused()
  put_at_stake(tab, :stone)
  match button {
    "Yes, start over" => tab.click("Start over")
    "Back to the ants" => tab.click("Guide")
    "Stop following" => use_tool(tab, "Follow an ant", World.opening().ants[0].at)
    else => tap_land(tab, land.nest)
  }

  wait(600ms)
  if button == "Stop following" { tab.click("Put down a stone") }
  tab.hover(button)
  box = tab.bounding_box(button)
  press(tab, button, :double_click)

  // A stone would have been put down there, or else refused.
  tab.click("Clear away")
  tab.point_at(css("canvas"), box.x + box.width / 2.0, box.y + box.height / 2.0)
  expect hint(tab) != "Lift this stone." and tab.texts(css(".toast")).is_empty()
}

// ## Notices

// The words of any notice that a tap brings up. It dismisses that, and lets a second pass.
fn notice_for(tab: BrowserTab, tool: Str, at: Vec2) -> List<Text> {
  use_tool(tab, tool, at)
  notices = tab.texts(css(".toast")).map(text => text.replace(" ×", ""))
  if not notices.is_empty() { tab.click("Dismiss") }
  wait(1s)
  notices
}

test "a stone or a bush that's refused says what's in its way" {
  set_time_limit(5m)
  (tab, stone) = (open_paused(), "Put down a stone")
  expect notice_for(tab, stone, vec2(81, 102)) == ["That's too near the refuse heap."]
  expect notice_for(tab, stone, lime_bush) == ["There's a bush in the way."]
  expect notice_for(tab, stone, vec2(50, 112)).is_empty()
  expect notice_for(tab, stone, vec2(52, 112)) == ["There's a stone in the way."]
  expect notice_for(tab, "Plant lime", vec2(50, 100)) == ["There's a stone in the way."]
}

test "in a mystery the suspects stay, a stone is at stake too, and each accusation is answered" {
  set_time_limit(5m)
  tab = open_paused()
  put_at_stake(tab, :mystery)
  use_tool(tab, "Clear away", vec2(20, 20))
  expect hint(tab) == "Tap a stone to lift it. The suspects have to stay."

  use_tool(tab, "Put down a stone", vec2(50, 45))
  expect question_for(tab, "Start over")[1]
    == "You'll lose this mystery, and your changes to its bushes and stones."

  tab.click("No, keep watching")
  tab.click("Spoil or cure")
  for plot in plots {
    point_at_land(tab, plot)
    expect hint(tab) == "Accuse this bush."
  }

  var answers = List<Text>()
  for plot in plots {
    if tab.is_visible("Give up") { answers += notice_for(tab, "Spoil or cure", plot) }
  }

  expect answers.pop() == "That's the one. Now you can see its spots."
  expect not answers.is_empty() and answers.all(it => it == "That bush is innocent. Keep watching.")
}
