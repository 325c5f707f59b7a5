// Whether the page's words stand out from what's behind them, as Chromium draws them. These tests
// run only with `--scripts`, since a script has to look at the pictures.
import test_tabs { BoundingBox, BrowserTab, css, wait }
import ./player { bag_for, open_after }

port Screenshots {
  // For each box, WCAG's contrast between the lightest and the darkest pixel in it.
  contrasts(name: Str, boxes: [BoundingBox]) -> List<F64>
}

with test_tabs
with Screenshots = process("../../../test/host/screenshots.py")

const least_contrast = 4.5

// The words in a part of the page that are too faint to read.
fn faint_words(tab: BrowserTab, part: Str, picture_name: Str) -> List<Text> {
  wait(1s)
  words = css("{part} :not(:has(*), :empty, svg *)")
  (texts, boxes) = (tab.texts(words), tab.bounding_boxes(words))
  expect texts.size == boxes.size
  tab.screenshot(picture_name)
  var faint = List<Text>()
  for at, contrast in Screenshots.contrasts(picture_name, boxes) {
    if contrast < least_contrast { faint.push(texts[at]) }
  }

  faint
}

test "the notice that a bag goes tomorrow can be read" {
  tab = open_after(1)
  bag_for(tab, :pike)
  expect tab.has_text(css("[data-kind]"), "which goes tomorrow")
  expect faint_words(tab, "[data-kind]", "notice") == []
}
