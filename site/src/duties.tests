import test_tabs { css, wait }
import ./rules/clerk { Whim, before_last_fling, careless_moves }
import ./rules/moves { replay }
import ./views/player { IdleScroller, open_with, saved_moves_are }
import ./views/rack { RackScroller }

with test_tabs

type Run = Int where 0 <= it <= 14

test "however the week has gone, the question goes just by how many letters are in the rack" (
  run: Run,
  whims: [Whim; 5],
) with RackScroller = IdleScroller {} {
  set_time_limit(120s)
  moves = careless_moves(run + 1, whims)
  unflung = before_last_fling(moves)
  unsorted = replay(unflung).places.count((_, place) => place == :slot)
  tab = open_with(unflung)
  tab.click(css("#fling"))
  wait(2s)
  expect saved_moves_are(tab, if unsorted == 0 { moves } else { unflung })
  if unsorted == 0 { return }

  expect tab.texts(css("dialog :is(h2, p)")) == [
    if unsorted == 1 { "Leave 1 letter unsorted?" } else { "Leave {unsorted} letters unsorted?" },
    if run == 14 {
      "This is the last bag of the week. What's left in the rack will never be delivered."
    } else {
      "The train passes only once a day, and Friday's run is the last."
    },
  ]
}
