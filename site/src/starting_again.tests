// What's asked before a week is given up, and what lasts into the next. How the album tells the
// stories that last is in views/kept_stories.tests.
import test_tabs { css }
import ./rules/clerk { christmas_moves, moves_for }
import ./views/player {
  IdleScroller, call_on, let_the_post_pile_up, open_after, open_with, start_again_by, tally,
}
import ./views/rack { RackScroller }

with test_tabs

test "a week that's under way is given up only after asking" {
  tab = open_after(4)
  tab.click("Start the week again")
  tab.click("Cancel")
  expect tab.texts(css(".date")) == ["Tuesday 13 October 1908"]
  start_again_by(tab, "Start the week again")
  expect tab.texts(css(".date")) == ["Monday 12 October 1908"]
}

test "a finished October is given up only after asking, and a no leaves the way to Christmas" {
  tab = open_after(15, [(:umbrella, :edith)])
  (ending, save) = (tab.texts(css(".ending")), tab.stored(:local, "progress"))
  tab.click("Work the week again")
  expect tab.texts(css("dialog :is(h2, p)")) == [
    "Work the week again?",
    "This week's sorting and postcards will be lost, with the Christmas that they would have led "
      + "to. Your pencilled notes and the stories that you've found are kept.",
  ]
  tab.click("Cancel")
  expect (tab.texts(css(".ending")), tab.stored(:local, "progress")) == (ending, save)
  tab.click("On to Christmas")
  expect tab.texts(css(".date")) == ["Monday 21 December 1908"]
}

test "the button beside the title doesn't speak of Christmas, even at October's ending" {
  tab = open_after(each(4, 15))
  tab.click("Start the week again")
  expect tab.texts(css("dialog :is(h2, p)")) == [
    "Go back to Monday morning?",
    "This week's sorting and postcards will be lost. Your pencilled notes are kept.",
  ]
}

test "at Christmas, each way to start again says what would be lost, and a no loses nothing" {
  (legs, button, loss) = each(
    (4, "Start Christmas again", "Christmas's sorting and postcards will be lost. October stays"),
    (15, "Work Christmas again", "Christmas's sorting and postcards will be lost. October stays"),
    (4, "Go back to a fresh October", "The sorting and postcards of both weeks will be lost"),
    (15, "Work a fresh October", "The sorting and postcards of both weeks will be lost"),
  )
  tab = open_with(christmas_moves(moves_for(15), legs))
  before = tab.stored(:local, "progress")
  tab.click(button)
  expect tab.has_text(css("dialog"), loss)
  tab.click("Cancel")
  expect tab.stored(:local, "progress") == before
}

test "a pencilled note lasts into the next week, and is copied into the notebook" {
  tab = open_after(1)
  call_on(tab, :sprat)
  tab.type("Your own note", "Up to something")
  start_again_by(tab, "Start the week again")
  tab.click("Notes")
  expect tab.texts(css("#notes-on-sprat li")) == ["Up to something"]
}

test "stories stay found in the next week, but don't count toward its tally" {
  set_time_limit(120s)
  tab = open_after(15, [(:umbrella, :edith)])
  start_again_by(tab, "Work the week again")
  expect tab.texts(css(".slotted"))
    == ["The widow near the mill, Nether Sallow", "Mr. Thrupp at the red door, Nether Sallow"]
  _ = let_the_post_pile_up(tab)
  expect tab.is_visible("1 of 16 stories found") and tally(tab) == "0, 0, 0, 21"
}

test "a story stays found through any number of fresh starts" {
  tab = open_after(1, [(:room, :loam)])
  for _ in 0..2 { start_again_by(tab, "Start the week again") }
  expect tab.stored(:local, "progress") == `{"moves":[],"earlier_stories":["quiet_room"]}`
}

test "the stories of both weeks are kept for good, and each ending lists only its own"
    with RackScroller = IdleScroller {} {
  set_time_limit(120s)
  tab = open_with(christmas_moves(moves_for(15, [(:hat, :josiah)]), 2, [(:soles, :gale)]))
  start_again_by(tab, "Go back to a fresh October")
  _ = let_the_post_pile_up(tab)
  expect tab.is_visible("1 of 16 stories found")
  expect tab.texts(css(".found")) == ["The Hat in Mill Lane"]
  tab.click("On to Christmas")
  _ = let_the_post_pile_up(tab)
  expect tab.is_visible("1 of 8 stories found") and tab.texts(css(".found")) == ["Forty Souls"]
  expect tally(tab) == "0, 0, 0, 13"
}
