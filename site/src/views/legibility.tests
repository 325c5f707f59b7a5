// Whether the page's words stand out from what's behind them, as Chromium draws them. A script has
// to look at the pictures, so plain `stet test` leaves these out, and test/legibility.sh runs them.
import test_tabs { BoundingBox, BrowserTab, browser_only, css, wait }
import ../rules/clerk { christmas_moves, moves_for }
import ./player { bag_for, call_on, fling_bag, open_after, open_with }

port Screenshots {
  // For each box, WCAG's contrast between the lightest and the darkest pixel in it.
  contrasts(name: Str, boxes: [BoundingBox]) -> List<F64>
}

with test_tabs
with Screenshots = process("./screenshots.sh")

const least_contrast = 4.5

// The words in a part of the page that are too faint to read.
fn faint_words(tab: BrowserTab, part: Str, picture_name: Str) -> List<Text> {
  wait(1s)
  words = css("{part} :is(p, button, :not(:has(*), :empty, svg *))")
  (texts, boxes) = (tab.texts(words), tab.bounding_boxes(words))
  expect texts.size == boxes.size
  tab.screenshot(picture_name)
  var faint = List<Text>()
  for at, contrast in Screenshots.contrasts(picture_name, boxes) {
    if contrast < least_contrast { faint.push(texts[at]) }
  }

  faint
}

test "the notice that a bag goes tomorrow can be read" {
  browser_only()
  tab = open_after(1)
  bag_for(tab, :pike)
  expect tab.has_text(css("[data-kind]"), "which goes tomorrow")
  expect faint_words(tab, "[data-kind]", "notice") == []
}

// One letter has begun a story, one has come back, and one has just come aboard.
fn open_busy_week() -> BrowserTab {
  tab = open_after(1, [(:room, :loam), (:apology, :finch)])

  // The page is in one column, and all of it is in sight.
  tab.resize(800, 2000)
  tab
}

test "every word in the van can be read, on a light or a dark device" {
  browser_only()
  set_time_limit(120s)
  (book, is_dark) = each(("Directory", false), ("Notes", true), ("Postcards", true))
  tab = open_busy_week()
  tab.set_dark_mode(is_dark)
  bag_for(tab, :pike)
  tab.click(book)
  if book == "Notes" { tab.click("Hold it to the lamp") }
  if book != "Postcards" {
    call_on(tab, :edith)
    tab.click("Check against the address")
  }

  expect tab.has_text(css("[data-kind]"), "which goes tomorrow")
  expect faint_words(tab, "body", "van-{book}") == []
}

test "the bags can be read when a long card has pushed them past the foot of the van" {
  browser_only()
  tab = open_after(14)
  tab.resize(1366, 657)
  call_on(tab, :constance)
  tab.scroll_by(css(".desk"), 0.0, 1000.0)
  expect faint_words(tab, ".bags", "long-card") == []
}

test "every word in a dialog can be read" {
  browser_only()
  set_time_limit(120s)
  opener = each("How to play", "Start the week again", "Fling the bag at Cold Ambry")
  tab = open_busy_week()
  tab.click(opener)
  expect faint_words(tab, "dialog", "dialog") == []
}

test "every word in the last pouch and the ending can be read" {
  browser_only()
  set_time_limit(120s)
  tab = open_after(14, [(:umbrella, :edith), (:hat, :josiah)])
  tab.resize(800, 2000)
  bag_for(tab, :constance)
  fling_bag(tab)
  expect faint_words(tab, "dialog", "pouch") == []
  tab.click("End of the line")
  expect faint_words(tab, "body", "ending") == []
}

test "every word can be read at Christmas, against the snow and in the ending" {
  browser_only()
  set_time_limit(120s)
  legs = each(2, 15)
  tab = open_with(christmas_moves(moves_for(15), legs))
  tab.resize(800, 1100)
  if legs < 15 { call_on(tab, :finch) }
  expect faint_words(tab, "main", "christmas-{legs}") == []
}
