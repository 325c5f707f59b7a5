import test_tabs { BrowserTab, css, wait }
import ../rules/moves { Move }
import ./player { open_with }

with test_tabs

// Whether all of the slot of the letter on the desk is within the rack, to the nearest pixel.
fn is_slot_in_view(tab: BrowserTab) -> Bool {
  wait(200ms)
  rack = tab.bounding_box(css(".rack ul"))
  slot = tab.bounding_box(css(".rack li:has([aria-pressed=true])"))
  slot.x > rack.x - 1.0
    and slot.y > rack.y - 1.0
    and slot.x + slot.width < rack.x + rack.width + 1.0
    and slot.y + slot.height < rack.y + rack.height + 1.0
}

fn open_unsorted(legs: Int, width: Int, height: Int) -> BrowserTab {
  tab = open_with(List.filled(legs, Move.fling))
  tab.resize(width, height)
  tab.reload()
  tab
}

test "in a rack of 21 letters, the slot of the one on the desk can be seen" {
  tab = open_unsorted(14, 1280, 800)
  expect tab.count(css(".slotted")) == 21
  expect is_slot_in_view(tab)
}
