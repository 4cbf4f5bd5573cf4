// Start over, Solve a mystery and Give up. These tabs have no GPU, so they read the panel.
import shading { Vec2, vec2 }
import test_tabs { BrowserTab, css, wait }
import ../looking { tap_land }
import ./stage { hint, open_paused, point_at_land }

with test_tabs

const open_ground = vec2(62, 18)

test "a double click on Solve a mystery leaves a stone and its garden where they were" {
  set_time_limit(5m)
  tab = open_paused()
  tab.click("Put down a stone")
  tap_land(tab, open_ground)
  tab.double_click("Solve a mystery")
  wait(1s)
  tab.press("escape")
  wait(1s)
  expect tab.texts(css(".story p")) == ["The rose bush has turned harmful. No ant knows."]

  tab.click("Clear away")
  point_at_land(tab, open_ground)
  expect hint(tab) == "Lift this stone."
}

type Press = click | double_click | held_enter

fn press(tab: BrowserTab, button: Str, how: Press) {
  match how {
    :click => tab.click(button)
    :double_click => tab.double_click(button)
    :held_enter => {
      tab.focus(button)
      tab.key_down("enter")
      for _ in 0..7 {
        wait(150ms)
        tab.key_repeat("enter")
      }

      tab.key_up("enter")
    }
  }

  wait(600ms)
}

// The time, the verdicts, the story, the ledger and the buttons.
fn panel(tab: BrowserTab) -> List<Text> {
  wait(250ms)
  tab.texts(css("aside"))
}

// Lets the clock move on, so that the panel isn't a new garden's.
fn watch_awhile(tab: BrowserTab) {
  tab.click("Pause")
  wait(2s)
  tab.click("Pause")
}

fn use_tool(tab: BrowserTab, tool: Str, at: Vec2) {
  tab.click(tool)
  tap_land(tab, at)
}

type Stake = planted | spoiled | cured | pulled_up | stone | mystery

fn put_at_stake(tab: BrowserTab, stake: Stake) {
  (rose, amber) = (vec2(172, 24), vec2(175, 60))
  match stake {
    :planted => use_tool(tab, "Plant azure", open_ground)
    :spoiled => use_tool(tab, "Spoil or cure", amber)
    :cured => use_tool(tab, "Spoil or cure", rose)
    :pulled_up => use_tool(tab, "Clear away", amber)
    :stone => use_tool(tab, "Put down a stone", open_ground)
    :mystery => press(tab, "Solve a mystery", :click)
  }
}

// It takes the buttons from the page, so it covers any that's added beside these.
test "no button loses a changed garden or a mystery by itself, however it's pressed" {
  set_time_limit(5m)
  tab = open_paused()
  put_at_stake(tab, each(Stake.all))
  watch_awhile(tab)
  before = panel(tab)
  for button in tab.texts(css("aside button")) {
    for how in Press.all {
      press(tab, button, how)
      expect tab.count(css("dialog")) == 1

      tab.press("escape")
      expect panel(tab) == before and tab.count(css("dialog")) == 0
    }
  }
}

test "a question never covers the buttons that ask it, where a second click would answer it" {
  set_time_limit(5m)
  tab = open_paused()
  put_at_stake(tab, :mystery)
  for (width, height) in [(1300, 660), (900, 170), (360, 740), (400, 170)] {
    tab.resize(width, height)
    buttons = tab.bounding_boxes(css("aside button"))
    press(tab, "Start over", :click)
    question = tab.bounding_box(css("dialog"))
    expect buttons.size == 3 and not buttons.any(button => button.overlaps(question))
    tab.click("No, keep watching")
  }
}
