// Where a letter that's passed on ends up when two people are as near, and when it gets there.
import test_tabs { BrowserTab, css }
import ./rules/clerk { christmas_moves, keeping, moves_for }
import ./views/player {
  IdleScroller, bag_for, fling_bag, go_on, open_after, open_with, tally, work_plainly,
}
import ./views/rack { RackScroller }

with test_tabs
with RackScroller = IdleScroller {}

// Something about the letter whose news has this title, in the open pouch.
fn in_news_of(tab: BrowserTab, title: Str, selector: Str) -> List<Text> {
  at = tab.texts(css(".pouch .thread-title")).find(title) else panic("the pouch has no such news")
  tab.texts(css(".pouch section:nth-of-type({at + 1}) {selector}"))
}

test "someone who lives just as near a letter's owner as a stranger passes it to the owner" {
  parrot = "The Captain with the parrot, Wendmouth"
  tab = open_after(2)
  bag_for(tab, :constance)
  tab.click(parrot)
  bag_for(tab, :bellini)
  fling_bag(tab)
  expect in_news_of(tab, "“{parrot}”", ".outcome") == ["Passed on"]
  expect in_news_of(tab, "“{parrot}”", "cite") == ["Mr. Luca Bellini", "Capt. Elias Rudd"]

  widow = "The widow with the green door"
  go_on(tab)
  work_plainly(tab, 3)
  tab.click(widow)
  bag_for(tab, :samuel)
  fling_bag(tab)
  expect tab.is_visible("Wednesday, past Nether Sallow")
  expect in_news_of(tab, "“{widow}”", ".outcome") == ["Passed on"]
  expect in_news_of(tab, "“{widow}”", "cite") == ["Mr. Samuel Thrupp", "Mrs. Ada Loam"]
}

test "a letter that's passed on arrives at once, even in a village that has had its last call" {
  young_lady = "The young lady on the bicycle"
  tab = open_with(keeping([:hat], moves_for(14)) + [:bag(:weather, :constance)])
  tab.click(young_lady)
  bag_for(tab, :fell)
  fling_bag(tab)
  expect in_news_of(tab, "“{young_lady}”", "cite") == ["Capt. Noah Fell", "Miss Dora Ward"]
  expect tab.name_of(css(".pouch section:first-of-type .postcard:nth-child(3) .postage svg"))
    == "Postmarked Nether Sallow, 16 October 1908"
  go_on(tab)
  expect tally(tab) == "20, 1, 0, 0"
}

test "between two villages that are each a station away, a letter is passed to the nearer door" {
  tab = open_with(christmas_moves(moves_for(15), 3))
  tab.click("The cornet player at the black door")
  bag_for(tab, :mudd)
  fling_bag(tab)
  go_on(tab)
  bag_for(tab, :edith)
  fling_bag(tab)
  expect tab.is_visible("Tuesday, past Cold Ambry")
  expect in_news_of(tab, "A Supporting Part", "cite") == ["Mr. Obadiah Mudd", "Mr. Samuel Thrupp"]
}
