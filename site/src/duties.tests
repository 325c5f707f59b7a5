// The question that's asked before a bag is flung with letters still in the rack.
import test_tabs { css, wait }
import ./rules/clerk { Whim, before_last_fling, careless_moves, keeping, moves_for }
import ./rules/moves { replay }
import ./views/player {
  IdleScroller, bag_for, fling_anyway, fling_bag, go_on, open_after, open_with, saved_moves_are,
  tally, wait_for_bag_to_land,
}
import ./views/rack { RackScroller }

with test_tabs

test "the clerk is asked before leaving letters behind" {
  tab = open_after(2)
  tab.click(css("#fling"))
  expect tab.is_visible("Leave 2 letters unsorted?")
  tab.click("Keep sorting")
  wait(2s)
  expect tab.texts(css(".date")) == ["Monday 12 October 1908"]
  fling_anyway(tab)
  expect tab.texts(css(".date")) == ["Tuesday 13 October 1908"] and tab.is_visible("To sort: 4")
}

test "the question before a fling counts letters for other stations too" {
  tab = open_with([:fling])
  tab.click(css("#fling"))
  expect tab.is_visible("Leave 3 letters unsorted?")
}

test "a letter that's held back is asked about at each station, and its village isn't named" {
  tab = open_after(6)
  tab.click(css("#fling"))
  expect tab.texts(css("dialog h2")) == ["Leave 1 letter unsorted?"]
  tab.click("Fling anyway")
  wait_for_bag_to_land()
  go_on(tab)

  bag_for(tab, :blount)
  bag_for(tab, :gale)
  tab.click(css("#fling"))
  expect tab.texts(css("dialog h2")) == ["Leave 1 letter unsorted?"]
  tab.click("Keep sorting")

  bag_for(tab, :loam)
  fling_bag(tab)
  expect tab.is_visible("Wednesday, past Cold Ambry")
}

test "before Friday's last bag, the clerk is told that what's left will never be delivered" {
  tab = open_with(keeping([:hat], moves_for(14)) + [:bag(:weather, :constance)])
  before = (tab.screen(), tab.stored(:local, "progress"))
  tab.click(css("#fling"))
  expect tab.texts(css("dialog h2")) == ["Leave 1 letter unsorted?"]
  expect tab.has_text(css("dialog"), "will never be delivered")
  tab.click("Keep sorting")
  wait(2s)
  expect (tab.screen(), tab.stored(:local, "progress")) == before

  fling_anyway(tab)
  go_on(tab)
  expect tally(tab) == "20, 0, 0, 1"
}

type Run = Int where 0 <= it <= 14

test "in any week, the question before a fling goes just by how many letters are in the rack" (
  run: Run,
  whims: [Whim; 5],
) with RackScroller = IdleScroller {} {
  set_time_limit(120s)
  moves = careless_moves(run + 1, whims)
  unflung = before_last_fling(moves)
  unsorted = replay(unflung).places.count((_, place) => place == :slot)
  tab = open_with(unflung)
  tab.click(css("#fling"))
  wait(2s)
  expect saved_moves_are(tab, if unsorted == 0 { moves } else { unflung })
  if unsorted == 0 { return }

  expect tab.texts(css("dialog :is(h2, p)")) == [
    if unsorted == 1 { "Leave 1 letter unsorted?" } else { "Leave {unsorted} letters unsorted?" },
    if run == 14 {
      "This is the last bag of the week. What's left in the rack will never be delivered."
    } else {
      "The train passes only once a day, and Friday's run is the last."
    },
  ]
}
