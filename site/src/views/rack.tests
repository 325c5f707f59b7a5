import test_tabs { BrowserTab, css, wait }
import ../rules/clerk { unsorted_christmas }
import ../rules/moves { Move }
import ./boxes { is_inside, pixels_outside }
import ./player { bag_for, fling_anyway, go_on, open_with, save_of }

with test_tabs

// Whether all of the slot of the letter on the desk is within the rack. The rack scrolls by whole
// pixels, so a fraction of one may still stick out.
fn is_slot_in_view(tab: BrowserTab) -> Bool {
  wait(200ms)
  rack = tab.bounding_box(css(".rack ul"))
  slot = tab.bounding_box(css(".rack li:has([aria-pressed=true])"))
  pixels_outside(slot, rack) < 1.0
}

fn open_unsorted(legs: Int, width: Int, height: Int) -> BrowserTab {
  tab = open_with(List.filled(legs, Move.fling))
  tab.resize(width, height)
  tab.reload()
  tab
}

test "in a rack of 21 letters, the slot of the one on the desk can be seen" {
  tab = open_unsorted(14, 1280, 800)
  expect tab.count(css(".slotted")) == 21
  expect is_slot_in_view(tab)
}

test "the slot is brought into view, whatever puts another letter on the desk" {
  set_time_limit(120s)
  (width, height) = each((1280, 800), (360, 740))
  tab = open_unsorted(13, width, height)
  tab.click(css(".rack li:first-child button"))
  expect is_slot_in_view(tab)

  // The last letter arrives, and then gives way to the first, and is taken back.
  fling_anyway(tab)
  go_on(tab)
  expect is_slot_in_view(tab)
  bag_for(tab, :constance)
  expect tab.texts(css(".slotted[aria-pressed=true]")) == ["The widow near the mill, Nether Sallow"]
  expect is_slot_in_view(tab)
  tab.click(css(".tag"))
  expect tab.texts(css(".slotted[aria-pressed=true]")) == ["To the Tall Miss Ward, Wendmouth"]
  expect is_slot_in_view(tab)
}

test "the slot is in view on the narrowest phone, however few there are" {
  tab = open_unsorted(1, 320, 640)
  expect tab.count(css(".slotted")) == 3 and is_slot_in_view(tab)
  tab.store(:local, "progress", save_of([:bag(:room, :pike), :fling]))
  expect tab.count(css(".slotted")) == 2 and is_slot_in_view(tab)
  tab.store(:local, "progress", save_of([]))
  expect tab.count(css(".slotted")) == 2 and is_slot_in_view(tab)
}

test "the page doesn't move to show the slot, even if the rack is below the window" {
  (width, height) = each((1280, 300), (360, 300))
  tab = open_unsorted(0, width, height)
  title = tab.bounding_box(css("h1"))
  expect tab.bounding_box(css(".rack ul")).y > F64(height)
  tab.store(:local, "progress", save_of(List.filled(14, Move.fling)))
  expect is_slot_in_view(tab) and tab.bounding_box(css("h1")) == title
}

test "the rack stays where the clerk has scrolled it, until it has a slot to show" {
  tab = open_unsorted(14, 1280, 800)
  wait(200ms)
  tab.scroll_by(css(".rack ul"), 0.0, -2000.0)
  wait(1s)
  tab.click(css("#house-fell"))
  first = tab.bounding_box(css(".rack li:first-child"))
  expect not is_slot_in_view(tab)
  tab.click(css(".rack li:nth-child(3) button"))
  expect is_slot_in_view(tab) and tab.bounding_box(css(".rack li:first-child")) == first
}

test "the slots of two widows read differently, and so do those of two Mr. Thrupps" {
  slots = open_unsorted(6, 1280, 800).texts(css(".slotted"))
  expect slots.filter(slot => slot.starts_with("The widow"))
    == ["The widow near the mill, Nether Sallow", "The widow with the green door"]
  expect slots.filter(slot => slot.starts_with("Mr. Thrupp"))
    == ["Mr. Thrupp at the red door, Nether Sallow", "Mr. Thrupp who does NOT whistle"]
}

// The slots whose words stick out of them.
fn spilling_slots(tab: BrowserTab) -> List<Text> {
  (texts, slots) = (tab.texts(css(".slotted")), tab.bounding_boxes(css(".rack li")))
  var spilling = List<Text>()
  for at, words in tab.bounding_boxes(css(".slotted span")) {
    if not is_inside(words, slots[at]) { spilling.push(texts[at]) }
  }

  spilling
}

test "every slot has room for its whole address" {
  (width, height) = each((1280, 800), (320, 640))
  expect spilling_slots(open_unsorted(14, width, height)) == []
}

test "at Christmas, each slot reads differently and has room for its address" {
  (width, height) = each((1280, 800), (320, 640))
  tab = open_with(unsorted_christmas())
  tab.resize(width, height)
  expect Set.of(tab.texts(css(".slotted"))).size == 20 and spilling_slots(tab) == []
}
