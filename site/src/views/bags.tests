import test_tabs { css }
import ./player { bag_for, call_on, fling_bag, go_on, open_after, open_with }

with test_tabs

test "a letter leaves the rack for a bag, and can be taken back" {
  tab = open_after(0)
  bag_for(tab, :pike)
  expect tab.texts(css(".slotted")) == ["Mr. Thrupp at the red door, Nether Sallow"]
  expect tab.texts(css("#bag-sallow .tag")) == ["Mrs. Pike"]
  tab.reload()
  tab.click(css(".tag"))
  expect tab.texts(css(".slotted"))
      == ["The widow near the mill, Nether Sallow", "Mr. Thrupp at the red door, Nether Sallow"]
    and tab.count(css(".tag")) == 0
}

test "a flung letter is kept at a house, or comes back with an endorsement" {
  tab = open_after(0)
  bag_for(tab, :samuel)
  bag_for(tab, :josiah)
  fling_bag(tab)
  go_on(tab)
  tab.click("The widow near the mill, Nether Sallow")
  expect tab.texts(css(".endorsement")) == ["Not for Mr. S. Thrupp"]
  call_on(tab, :samuel)
  expect tab.is_disabled("Has sent this back once")
  expect tab.count(css(".kept-letter")) == 1 and tab.count(css("#house-josiah .kept-letter")) == 1
}

test "each bag says when it goes, and a letter for a later one stays aboard" {
  tab = open_after(1)
  expect tab.texts(css(".bag p")) == ["goes tomorrow", "goes next", "goes later today"]
  bag_for(tab, :pike)
  expect tab.is_visible("It's in the Nether Sallow bag, which goes tomorrow.")
  fling_bag(tab)
  go_on(tab)
  expect tab.texts(css("#bag-sallow .tag")) == ["Mrs. Pike"]
}

test "nothing can be bagged for a station that has had its last call" {
  tab = open_after(13)
  call_on(tab, :pike)
  expect tab.is_disabled("No more bags this week")
}

test "a new arrival goes on the desk, until another letter is taken back from its bag" {
  tab = open_with([:fling, :bag(:apology, :josiah)])
  expect tab.texts(css(".slotted[aria-pressed=true]")) == ["The man who digs by the church"]
  tab.click(css(".tag"))
  expect tab.texts(css(".slotted[aria-pressed=true]"))
    == ["Mr. Thrupp at the red door, Nether Sallow"]
}
