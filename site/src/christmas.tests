// Christmas week, as the player meets it.
import test_tabs { BrowserTab, css, role, wait }
import ./rules/clerk { christmas_moves, every_mistake, keeping, moves_for, october_for }
import ./rules/legacy { Errand }
import ./rules/stories { Story, stories_of }
import ./views/player {
  IdleScroller, bag_for, call_on, check_against, fling_bag, from_heading_on, go_on, in_open_entry,
  let_the_post_pile_up, letters_in_houses, open_entry, open_having_found, open_with,
  postmarks_in_open_entry, start_again_by, tally, whole_album, work_plainly,
}
import ./views/rack { RackScroller }
import ./words/exchanges { exchange }

with test_tabs
with RackScroller = IdleScroller {}

const model_clerk = "Every letter reached its owner."

fn headline(tab: BrowserTab) -> Text { tab.texts(css(".ending h2")).join("") }

// A plain October, just as the page saved it before there was a Christmas.
const old_save = `{"moves":[`
  + `{"bag":["room","pike"]},{"bag":["apology","josiah"]},"fling",`
  + `{"bag":["bone","mudd"]},"fling",`
  + `{"bag":["umbrella","constance"]},{"bag":["complaint","rudd"]},"fling",`
  + `{"bag":["socks","pike"]},{"bag":["gate","samuel"]},"fling",`
  + `{"bag":["insomnia","crake"]},"fling",`
  + `{"bag":["runaway","edith"]},{"bag":["likeness","bellini"]},"fling",`
  + `{"bag":["queen","loam"]},"fling",`
  + `{"bag":["rejection","blount"]},{"bag":["bats","gale"]},"fling",`
  + `{"bag":["overdue","constance"]},"fling",`
  + `{"bag":["vacancy","finch"]},{"bag":["catalogue","samuel"]},"fling",`
  + `{"bag":["mixture","bunce"]},"fling",`
  + `{"bag":["regatta","constance"]},"fling",`
  + `{"bag":["hat","dora"]},"fling",`
  + `{"bag":["birthday","winnie"]},"fling",`
  + `{"bag":["weather","constance"]},"fling"`
  + `],"earlier_stories":[]}`

test "a plain October that was saved long ago goes on to a happy Christmas" {
  set_time_limit(120s)
  tab = open_with([])
  tab.store(:local, "progress", old_save)
  tab.reload()
  expect (tally(tab), headline(tab)) == ("21, 0, 0, 0", "Mr. Finch is still meaning to")
  tab.click("On to Christmas")
  expect tab.texts(css(".date")) == ["Monday 21 December 1908"]
  expect tab.texts(css(".slotted"))
    == ["To the Signalman who whistles", "The widow at the red door"]
  tab.click("Hold it to the lamp")
  expect tab.texts(css(".message footer")) == ["Miss Constance Ward"]
  expect letters_in_houses(tab) == 0

  work_plainly(tab, 15)
  expect (tally(tab), headline(tab)) == ("13, 0, 0, 0", "She asked, and he said yes")
  expect tab.has_text(css(".sheet"), model_clerk) and not tab.is_visible("On to Christmas")
}

test "the widow's letter waits in its bag until Wendmouth, and nothing is asked on the way" {
  tab = open_with(christmas_moves(moves_for(15), 0) + [:bag(:leap_year, :finch)])
  expect tab.has_text(css("#fling"), "at Nether Sallow")
  expect tab.texts(css(".address p")) == ["The widow", "at the red door"]
  bag_for(tab, :sprat)
  expect tab.is_visible("It's in the Wendmouth bag, which goes later today.")
  fling_bag(tab)
  go_on(tab)
  bag_for(tab, :loam)
  fling_bag(tab)
  expect tab.is_visible("Monday, past Cold Ambry") and tab.count(css("dialog cite")) == 0
  go_on(tab)
  bag_for(tab, :bunce)
  fling_bag(tab)
  expect tab.texts(css("dialog cite")) == ["Mrs. Olive Sprat"]
  expect tab.name_of(css("dialog .postage svg")) == "Postmarked Wendmouth, 21 December 1908"
}

test "the whistler is told from Mr. Finch by October's sightings, and his bag goes tomorrow" {
  tab = open_with(christmas_moves(moves_for(15), 11))
  expect tab.texts(css(".date")) == ["Thursday 24 December 1908"]
  expect tab.has_text(css("#fling"), "at Wendmouth")
  call_on(tab, :finch)
  expect check_against(tab) == ["“The whistler” fits", "“at the red door” doesn't fit"]
  call_on(tab, :josiah)
  expect check_against(tab) == ["“The whistler” fits", "“at the red door” fits"]
  tab.click("Bag it for Mr. J. Thrupp")
  expect tab.is_visible("It's in the Nether Sallow bag, which goes tomorrow.")
}

test "after Friday's first bag it's too late for the whistler, whose letter stays in the van" {
  tab = open_with(keeping([:apparition], christmas_moves(moves_for(15), 13)))
  tab.click("The whistler at the red door")
  call_on(tab, :josiah)
  expect tab.is_disabled("No more bags this week")
  expect tally(open_with(keeping([:apparition], christmas_moves(moves_for(15), 15))))
    == "12, 0, 0, 1"
}

test "the proposal comes back as it was, and reaches her on Monday night" {
  set_time_limit(120s)
  tab = open_with(keeping([:hat], october_for(:dead_letter)))
  expect (tally(tab), headline(tab)) == ("18, 0, 1, 2", "He asked, and she never heard")
  tab.click("On to Christmas")
  expect tab.texts(css(".slotted"))
    == ["To the Tall Miss Ward, Wendmouth", "The widow at the red door"]
  expect tab.is_visible(role(:img, "Postmarked Nether Sallow, 16 October 1908"))
  expect tab.texts(css(".endorsement")) == ["Not for Mrs. Sprat"]
  call_on(tab, :sprat)
  expect tab.is_disabled("Has sent this back once")

  work_plainly(tab, 3)
  tab.click("Postcards")
  expect tab.texts(css(".books .thread-title"))[0] == "“To the Tall Miss Ward, Wendmouth”"

  // October has entries with the same title.
  tab.click(css(".books details:first-of-type .thread-title"))
  expect tab.has_text(css("details[open]"), "It will do for snow.")
  expect postmarks_in_open_entry(tab) == ["Postmarked Wendmouth, 21 December 1908"]
  work_plainly(tab, 12)
  expect (tally(tab), headline(tab)) == ("13, 0, 0, 0", "She heard at last, and said yes")
}

test "a licence that's kept all week puts off the wedding" {
  october = open_with(october_for(:licence))
  expect (tally(october), headline(october)) == ("20, 0, 1, 0", "She said yes")
  tab = open_with(keeping([:licence], christmas_moves(october_for(:licence), 15)))
  expect (tally(tab), headline(tab)) == ("12, 0, 0, 1", "The wedding is put off")
}

test "after all sixteen stories, Christmas has twenty letters and eight stories of its own" {
  october = moves_for(15, every_mistake(:october))
  tab = open_with(october)
  expect (tally(tab), headline(tab)) == ("5, 0, 16, 0", "She said yes")
  expect tab.is_visible("16 of 16 stories found")

  all = open_with(christmas_moves(october, 15, every_mistake(:christmas)))
  expect (tally(all), headline(all)) == ("12, 0, 8, 0", "Married on Boxing Day")
  expect all.has_text(css(".sheet"), "The valley has petitioned to keep you.")
  expect all.is_visible("8 of 8 stories found") and all.count(css(".sheet li")) == 8

  five = open_with(christmas_moves(october, 15, every_mistake(:christmas)[..5]))
  expect tally(five) == "15, 0, 5, 0" and five.has_text(css(".sheet"), "Errors are up")
  expect five.is_visible("5 of 8 stories found")
}

// Everything that's on the page, in the notes and in each entry of the album.
fn whole_page(tab: BrowserTab) -> Text {
  tab.click("Notes")
  tab.texts(css("body")).join("") + whole_album(tab)
}

test "two friendships last through a reload and a fresh Christmas, but not a fresh October" {
  set_time_limit(120s)
  tab = open_with(moves_for(15, [(:bone, :winnie), (:room, :blount)]))
  expect tally(tab) == "19, 0, 2, 0"
  tab.click("On to Christmas")
  open_entry(tab, "My Learned Colleague")
  expect in_open_entry(tab, ".words").size == 4
  expect postmarks_in_open_entry(tab)[0] == "Postmarked Cold Ambry, 12 October 1908"

  work_plainly(tab, 7)
  wait(1m)
  wednesday = whole_page(tab)
  tab.reload()
  expect whole_page(tab) == wednesday and wednesday.contains("Wednesday 23 December 1908")
  expect from_heading_on(tab) == []
  work_plainly(tab, 8)
  expect tally(tab) == "15, 0, 0, 0"
  first = whole_page(tab)
  expect from_heading_on(tab) == []
  expect first.contains("Prof. Ingleby wrote: Our plesiosaur") and first.contains("in a lodger")

  start_again_by(tab, "Work Christmas again")
  slots = let_the_post_pile_up(tab)
  expect slots.size == 15 and slots.has("The eminent scholar under the big tree")
  expect slots.has("My landlady among the bees")

  start_again_by(tab, "Work a fresh October")
  expect tab.texts(css(".date")) == ["Monday 12 October 1908"]
  work_plainly(tab, 15)
  expect tab.texts(css(".found")) == ["A Room That Does Not Tick", "My Learned Colleague"]
  tab.click("On to Christmas")
  work_plainly(tab, 15)
  expect tally(tab) == "13, 0, 0, 0"
  second = whole_page(tab)
  expect from_heading_on(tab) == []
  expect not second.contains("plesiosaur") and not second.contains("lodger")
}

test "with every story found, Christmas's whole book has no card of another October's" {
  set_time_limit(120s)
  (errand, legs) = each((Errand.licence, 15), (Errand.dead_letter, 7), (Errand.leap_year, 0))
  moves = christmas_moves(october_for(errand), legs)
  page = whole_page(open_having_found(Story.all, moves))
  told = Story.all.filter(
    story => page.contains(story.title) or exchange(story).any(card => page.contains(card))
  )
  this_october: List<Story> = if errand == :leap_year { [] } else { [:wrong_umbrella] }
  expect told == this_october + stories_of(:christmas)

  // Nor does anything else on the page show that they were ever found.
  expect page == whole_page(open_having_found(stories_of(:christmas), moves))
}
