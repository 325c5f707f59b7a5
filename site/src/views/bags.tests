import test_tabs { css, wait }
import ../rules/clerk { keeping, moves_for }
import ./player {
  bag_for, call_on, fling_anyway, fling_bag, go_on, open_after, open_with, tally,
  wait_for_bag_to_land,
}

with test_tabs

test "a letter leaves the rack for a bag, and can be taken back" {
  tab = open_after(0)
  bag_for(tab, :pike)
  expect tab.texts(css(".slotted")) == ["Mr. Thrupp at the red door, Nether Sallow"]
  expect tab.texts(css("#bag-sallow .tag")) == ["Mrs. Pike"]
  tab.reload()
  tab.click(css(".tag"))
  expect tab.texts(css(".slotted"))
      == ["The widow near the mill, Nether Sallow", "Mr. Thrupp at the red door, Nether Sallow"]
    and tab.count(css(".tag")) == 0
}

test "a flung letter is kept at a house, or comes back with an endorsement" {
  tab = open_after(0)
  bag_for(tab, :samuel)
  bag_for(tab, :josiah)
  fling_bag(tab)
  go_on(tab)
  tab.click("The widow near the mill, Nether Sallow")
  expect tab.texts(css(".endorsement")) == ["Not for Mr. S. Thrupp"]
  call_on(tab, :samuel)
  expect tab.is_disabled("Has sent this back once")
  expect tab.count(css(".kept-letter")) == 1 and tab.count(css("#house-josiah .kept-letter")) == 1
}

test "each bag says when it goes, and a letter for a later one stays aboard" {
  tab = open_after(1)
  expect tab.texts(css(".bag p")) == ["goes tomorrow", "goes next", "goes later today"]
  bag_for(tab, :pike)
  expect tab.is_visible("It's in the Nether Sallow bag, which goes tomorrow.")
  fling_bag(tab)
  go_on(tab)
  expect tab.texts(css("#bag-sallow .tag")) == ["Mrs. Pike"]
}

test "nothing can be bagged for a station that has had its last call" {
  tab = open_after(13)
  call_on(tab, :pike)
  expect tab.is_disabled("No more bags this week")
}

test "the clerk is asked before leaving letters behind" {
  tab = open_after(2)
  tab.click(css("#fling"))
  expect tab.is_visible("Leave 2 letters unsorted?")
  tab.click("Keep sorting")
  wait(2s)
  expect tab.texts(css(".date")) == ["Monday 12 October 1908"]
  fling_anyway(tab)
  expect tab.texts(css(".date")) == ["Tuesday 13 October 1908"] and tab.is_visible("To sort: 4")
}

test "a letter that's held back is asked about at each station, and its village isn't named" {
  tab = open_after(6)
  tab.click(css("#fling"))
  expect tab.texts(css("dialog h2")) == ["Leave 1 letter unsorted?"]
  tab.click("Fling anyway")
  wait_for_bag_to_land()
  go_on(tab)

  bag_for(tab, :blount)
  bag_for(tab, :gale)
  tab.click(css("#fling"))
  expect tab.texts(css("dialog h2")) == ["Leave 1 letter unsorted?"]
  tab.click("Keep sorting")

  bag_for(tab, :loam)
  fling_bag(tab)
  expect tab.is_visible("Wednesday, past Cold Ambry")
}

test "before Friday's last bag, the clerk is told that what's left will never be delivered" {
  tab = open_with(keeping([:hat], moves_for(14)) + [:bag(:weather, :constance)])
  before = (tab.screen(), tab.stored(:local, "progress"))
  tab.click(css("#fling"))
  expect tab.texts(css("dialog h2")) == ["Leave 1 letter unsorted?"]
  expect tab.has_text(css("dialog"), "will never be delivered")
  tab.click("Keep sorting")
  wait(2s)
  expect (tab.screen(), tab.stored(:local, "progress")) == before

  fling_anyway(tab)
  go_on(tab)
  expect tally(tab) == "20, 0, 0, 1"
}

test "a reload while the bag is in the air loses nothing" {
  tab = open_after(1)
  bag_for(tab, :mudd)
  tab.click(css("#fling"))
  tab.reload()
  expect tab.texts(css("#bag-ambry .tag")) == ["Mr. Mudd"]
}

test "the game goes on when the browser can't save it" {
  tab = open_after(0)
  tab.set_storage_full(true)
  bag_for(tab, :pike)
  bag_for(tab, :josiah)
  expect tab.texts(css(".tag")) == ["Mrs. Pike", "Mr. J. Thrupp"]
  fling_bag(tab)
  expect tab.texts(css("cite")) == ["Mrs. Hannah Pike", "Mr. Josiah Thrupp"]
}

test "the question counts letters for other stations too" {
  tab = open_with([:fling])
  tab.click(css("#fling"))
  expect tab.is_visible("Leave 3 letters unsorted?")
}

test "a new arrival goes on the desk, until another letter is taken back from its bag" {
  tab = open_with([:fling, :bag(:apology, :josiah)])
  expect tab.texts(css(".slotted[aria-pressed=true]")) == ["The man who digs by the church"]
  tab.click(css(".tag"))
  expect tab.texts(css(".slotted[aria-pressed=true]"))
    == ["Mr. Thrupp at the red door, Nether Sallow"]
}
