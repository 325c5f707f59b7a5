import test_tabs { css, role }
import ../rules/clerk { christmas_moves, moves_for }
import ../rules/moves { Move }
import ../rules/people { Person }
import ./player { bag_for, fling_anyway, fling_bag, go_on, open_after, open_with, tally }

with test_tabs

test "a whole week, with a few well-chosen mistakes, ends in an engagement" {
  set_time_limit(120s)
  rounds: List<List<Person>> = [
    [:pike, :samuel], [:winnie], [:edith, :rudd],
    [:loam, :samuel], [:crake], [:edith, :bellini],
    [:loam], [:blount, :gale], [:constance],
    [:finch, :samuel], [:bunce], [:constance],
    [:dora], [:blount], [:constance],
  ]
  tab = open_after(0)
  for leg, recipients in rounds {
    for person in recipients { bag_for(tab, person) }

    // Only the last bag leaves a letter in the rack.
    if leg == 14 { fling_anyway(tab) } else { fling_bag(tab) }
    go_on(tab)
  }

  expect tab.is_visible("She said yes")
  expect tab.is_visible(role(:img, "Miss Ward and Mr. Finch under one umbrella"))

  // Mrs. Loam passed on the letter about socks, and the Colonel sent back Winnie's shilling.
  expect tally(tab) == "16, 1, 3, 1"
  expect tab.texts(css(".found"))
    == ["The Brothers Thrupp", "My Learned Colleague", "The Short Miss Ward"]
}

test "a faultless week leaves Mr. Finch where he was" {
  tab = open_after(15)
  expect tab.is_visible("Mr. Finch is still meaning to")
  expect tally(tab) == "21, 0, 0, 0" and tab.count(css(".unfound")) == 16
}

test "a proposal that's returned on Friday night never arrives" {
  tab = open_after(15, [(:overdue, :rudd), (:proposal, :fell)])
  expect tab.is_visible("He asked, and she never heard")
  expect tab.is_visible(role(:img, "Miss Ward alone in the rain"))
  expect tally(tab) == "19, 0, 1, 1"
}

test "the Postmaster General's word suits the week's work" {
  story_count = each(0, 1, 3, 10)
  mistakes = Story.all[..story_count].map(story => (story.letter, story.stranger))
  expect open_after(15, mistakes).has_text(css(".sheet"), match story_count {
    0 => "Every letter reached its owner."
    1 => "Some irregularities"
    3 => "Errors are up"
    else => "The worst sorting in the history of the service."
  })
}

test "a model clerk is told that nothing has happened in the valley, but not at Christmas" {
  expect open_after(15).has_text(css(".sheet"), "Nothing whatever has happened in the valley.")
  christmas = open_with(christmas_moves(moves_for(15), 15))
  expect christmas.has_text(css(".sheet"), "At Christmas this is without precedent")
}

test "a clerk who keeps every letter is told so, under the right heading" {
  tab = open_with(List.filled(15, Move.fling))
  expect tab.has_text(css(".sheet"), "the letters are not yours to keep")
  expect tab.texts(css("dt")) == [
    "delivered as addressed",
    "passed on to the owner",
    "answered by a stranger",
    "left in the van",
  ]
}

test "a proposal that goes to Miss Edith is passed to her sister, who says yes" {
  tab = open_after(15, [(:regatta, :bellini), (:proposal, :edith)])
  expect tab.is_visible("She said yes") and tab.has_text(css(".sheet"), "A slice of cake has come")
  expect tally(tab) == "19, 1, 1, 0"
}

test "a story that hasn't been found is only hinted at" {
  hints = open_after(15, [(:room, :loam)]).texts(css(".unfound"))
  expect hints.size == 15
  expect hints[..2] == ["Something about a quarrel with a brother…", "Something about an old bone…"]
}
