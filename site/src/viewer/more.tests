// The sign on a card that's cut off. These tabs have no GPU.
import shading { vec2 }
import test_tabs { BrowserTab, css, wait }
import ../helpers/driving { open_after, open_paused, run_for, tap_land, touch_land }
import ../helpers/places { amber_bush, lime_bush }
import ../helpers/reading { bottom_of, card_on }
import ../world/dice { Dice }
import ../world/land

with test_tabs

// Whether a sign is in sight on this card.
fn has_sign(tab: BrowserTab, card: Str, window_height: Int) -> Bool {
  foot = min(bottom_of(tab.bounding_box(css(card))), F64(window_height))
  tab.count(css("{card} .more")) > 0
    and tab.bounding_boxes(css("{card} .more")).any(sign => bottom_of(sign) <= foot)
}

// Whether the card's last sentence, link or row is in sight.
fn shows_end(tab: BrowserTab, card: Str, window_height: Int) -> Bool {
  end = tab.bounding_boxes(css("{card} :is(p, .link, td)")).map(bottom_of).max()
    else panic("the card is empty")
  frames = tab.bounding_boxes(css("{card}, {card} .rows")).map(bottom_of)
  (frames + [F64(window_height)]).all(foot => end <= foot + 1.0)
}

// Presses the card's signs until they've gone, which has to be just when its end is in sight.
fn expect_sign_to_lead_to_end(tab: BrowserTab, card: Str, window_height: Int) {
  for _ in 0..20 {
    wait(600ms)
    if not has_sign(tab, card, window_height) { break }

    // The card's own sign lies over that of a bush's rows.
    own = css("{card} .fold .more")
    tab.click(if tab.count(own) == 1 { own } else { css("{card} .more") })
  }

  expect shows_end(tab, card, window_height) and tab.count(css("{card} .more")) == 0
}

test "on a phone, a sign leads to each of the followed ant's aversions" {
  set_time_limit(5m)
  (width, height) = each((390, 664), (375, 667), (844, 340))
  tab = open_paused(width: width, height: height, is_touch: true)
  run_for(tab, 60)
  tab.tap("Follow an ant")
  touch_land(tab, lime_bush)
  wait(600ms)
  expect tab.texts(css(".portrait h2")) == ["Forager 523"]
  expect tab.texts(css(".grudge p")).map(text => Text(text.cut('.').0))
    == ["Doubts amber", "Shuns rose", "Doubts azure"]
  expect_sign_to_lead_to_end(tab, ".portrait", height)

  for color in ["amber", "rose", "azure"] {
    // A link that has just been scrolled under the finger would take this for a double tap.
    wait(600ms)
    link = css(".grudge.{color} button")
    tab.tap(link)
    expect tab.texts(link)[0].starts_with("{card_on(tab)[0]}, ")
  }
}

test "on a sideways phone, a bush's card and a patch's show all their rows or a sign of more" {
  set_time_limit(5m)
  (width, height) = each((844, 340), (800, 360), (667, 375), (844, 390))
  tab = open_paused(width: width, height: height, is_touch: true)
  tab.tap("Inspect")
  touch_land(tab, lime_bush)
  expect card_on(tab)[3..]
    == ["Patch 17 49/47/0", "Patch 16 46/46/0", "Patch 3 3/3/0", "Patch 7 1/1/0"]
  expect_sign_to_lead_to_end(tab, ".inspector", height)

  touch_land(tab, land.patch_center(6))
  expect card_on(tab)[3..] == ["Violet 1 6/6/0", "Lime 2 4/4/0", "Lime 1 1/1/0"]
  expect_sign_to_lead_to_end(tab, ".inspector", height)
}

type Kind = ant | patch | complaint | bush | secret_bush

test "in any window, every kind of card is whole, or has a sign that leads to its end" {
  set_time_limit(5m)
  kind = each(Kind.all)
  tab = open_after(60)
  if kind == :secret_bush { tab.click("Solve a mystery") }
  tab.press(if kind == :ant { "a" } else { "i" })
  match kind {
    :ant => tap_land(tab, lime_bush)
    :patch => tap_land(tab, land.patch_center(2))
    :complaint => tab.click("See the complaint about amber, Day 1, 15:00")
    :bush => tap_land(tab, amber_bush)
    :secret_bush => tap_land(tab, vec2(174, 72))
  }

  card = if kind == :ant { ".portrait" } else { ".inspector" }
  var dice = Dice(u32(Int(kind) + 1))
  drawn = List.filled_by(8, _ => (320 + dice.below(800), 260 + dice.below(400)))
  tab.set_frame_rate(10)
  for (width, height) in [(320, 260), (568, 320), (932, 340)] + drawn {
    tab.resize(width, height)
    wait(300ms)

    // The wheel takes the rows back to their top, and then the card and the page.
    for _ in 0..3 { tab.scroll_by(css(card), 0.0, -2000.0) }
    expect_sign_to_lead_to_end(tab, card, height)
  }
}
