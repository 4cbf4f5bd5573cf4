// Reads back what the page shows.
import test_tabs { BoundingBox, BrowserTab, css, wait }
import ./driving { pixels_per_unit }

pub fn hint(tab: BrowserTab) -> Text {
  wait(50ms)
  tab.texts(css(".hint"))[0]
}

// The card's heading and its sentences, and then each row's cells.
pub fn card_on(tab: BrowserTab) -> List<Text> {
  wait(250ms)
  (cells, width) = (tab.texts(css(".inspector td")), tab.count(css(".inspector th")))
  tab.texts(css(".inspector :is(h2, header span, p)"))
    + cells.chunks(max(width, 1)).map(row => "{row[0]} {row[1..].join("/")}")
}

// Each name on the land, and the place that its ring is round, in the usual window.
pub fn marks_on(tab: BrowserTab) -> List<Text> {
  wait(250ms)
  if tab.count(css(".marks")) == 0 { return [] }
  (names, rings) = (tab.texts(css(".marks span")), tab.bounding_boxes(css(".marks > div")))
  List.filled_by(names.size, k => {
    (x, y) = (rings[k].x + rings[k].width / 2.0, rings[k].y + rings[k].height / 2.0)
    "{names[k]} at {(x / pixels_per_unit).to_fixed(0)}, {(y / pixels_per_unit).to_fixed(0)}"
  })
}

// The story's entries, each with its time. The latest comes first.
pub fn story_on(tab: BrowserTab) -> List<Text> {
  (times, entries) = (tab.texts(css(".story time")), tab.texts(css(".story p")))
  List.filled_by(entries.size, k => "{times[k]}: {entries[k]}")
}

pub fn amber_verdict(tab: BrowserTab) -> Text {
  wait(250ms)
  tab.texts(css(".verdict"))[1]
}

pub fn is_zoomed(tab: BrowserTab) -> Bool {
  wait(50ms)
  tab.is_enabled("Zoom out")
}

pub fn bottom_of(box: BoundingBox) -> F64 { box.y + box.height }
