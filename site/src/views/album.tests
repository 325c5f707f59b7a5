// This year's entries in the album. Those from earlier weeks are in kept_stories.tests.
import test_tabs { css }
import ./player {
  in_open_entry, let_the_post_pile_up, open_after, open_entry, postmarks_in_open_entry,
}

with test_tabs

test "an empty album says what it's for" {
  tab = open_after(0)
  tab.click("Postcards")
  expect tab.has_text(css(".books"), "None yet.")
}

test "after a week of empty bags, the album says just that none came" {
  set_time_limit(120s)
  tab = open_after(0)
  _ = let_the_post_pile_up(tab)
  tab.click("Postcards")
  expect tab.texts(css(".books .page")) == ["None came."]
}

test "the album has every card so far, and none that's still to come" {
  tab = open_after(4, [(:umbrella, :edith)])
  open_entry(tab, "The Short Miss Ward")
  expect tab.count(css(".books details")) == 7
  expect in_open_entry(tab, "cite") == ["Miss Edith Ward", "Mr. Albert Finch"]
}

test "a sender's postcard is postmarked in their own town, on the day that it was posted" {
  tab = open_after(4, [(:bone, :winnie)])
  open_entry(tab, "My Learned Colleague")
  expect postmarks_in_open_entry(tab) == [
    "Postmarked Cold Ambry, 12 October 1908",
    "Postmarked Oxford, 12 October 1908",
    "Postmarked Cold Ambry, 13 October 1908",
  ]
}

test "a finished story shows its own letter, Mr. Finch's portrait and its last word" {
  tab = open_after(5, [(:umbrella, :edith)])
  open_entry(tab, "The Short Miss Ward")
  expect tab.has_text(css("details[open] .letter"), "I believe I have your umbrella.")
  expect tab.count(css("details[open] .from-sender .skin")) == 1
  expect in_open_entry(tab, ".sequel") == ["A courtship, and all your fault."]
}
