// The stories that the album keeps from earlier weeks.
import test_tabs { BrowserTab, css }
import ../rules/clerk {
  Whim, before_last_fling, careless_moves, christmas_moves, keeping, moves_for,
}
import ../rules/moves { Move, year_after }
import ../rules/stories { Story }
import ../rules/valley { Station }
import ./player {
  IdleScroller, bag_for, contents_of, fling_asked_or_not, fling_bag, from_heading_on, go_on,
  in_open_entry, letters_in_houses, look_at, open_after, open_entry, open_having_found, open_save,
  open_with, postmarks_in_open_entry, start_again_by, tally, whole_album, work_plainly,
}
import ./rack { RackScroller }

with test_tabs
with RackScroller = IdleScroller {}

const heading = "From earlier weeks"
const room = "A Room That Does Not Tick"
const colleague = "My Learned Colleague"
const short_miss_ward = "The Short Miss Ward"

// Col. Blount passes the widow's letter on to Mrs. Loam.
fn open_with_two_stories() -> BrowserTab { open_after(15, [(:bone, :winnie), (:room, :blount)]) }

test "two stories are kept when October is worked again, and one is told without its go-between" {
  tab = open_with_two_stories()
  expect from_heading_on(tab) == []
  open_entry(tab, room)
  expect in_open_entry(tab, "cite")[0] == "Col. Hector Blount"

  start_again_by(tab, "Work the week again")
  expect contents_of(tab) == [heading, room, colleague]
  open_entry(tab, room)
  expect in_open_entry(tab, ".letter b") == ["Mr. Edwin Moss wrote:"]
  expect in_open_entry(tab, "cite") == ["Mrs. Ada Loam", "Mr. Edwin Moss", "Mrs. Ada Loam"]
  expect postmarks_in_open_entry(tab) == [
    "Postmarked Nether Sallow, 12 October 1908",
    "Postmarked Bath, 12 October 1908",
    "Postmarked Nether Sallow, 12 October 1908",
  ]

  open_entry(tab, colleague)
  expect postmarks_in_open_entry(tab) == [
    "Postmarked Cold Ambry, 12 October 1908",
    "Postmarked Oxford, 12 October 1908",
    "Postmarked Cold Ambry, 13 October 1908",
    "Postmarked Oxford, 13 October 1908",
  ]
  expect in_open_entry(tab, ".sequel") == ["A friendship, and all your fault."]
  tab.reload()
  expect contents_of(tab) == [heading, room, colleague]
}

test "a story that's begun again leaves the list, but one whose letter goes to its owner doesn't" {
  set_time_limit(120s)
  tab = open_with_two_stories()
  start_again_by(tab, "Work the week again")
  work_plainly(tab, 1)
  bag_for(tab, :winnie)
  expect from_heading_on(tab) == [heading, room, colleague]
  fling_bag(tab)
  go_on(tab)
  expect contents_of(tab) == [
    colleague,
    "“The widow near the mill, Nether Sallow”",
    "“Mr. Thrupp at the red door, Nether Sallow”",
    heading,
    room,
  ]

  open_entry(tab, colleague)
  expect in_open_entry(tab, "cite") == ["Miss Winnie Tapp"]
  expect in_open_entry(tab, ".sequel") == ["To be continued in the next pouch…"]
  open_entry(tab, "“The widow near the mill, Nether Sallow”")
  expect in_open_entry(tab, "cite") == ["Mrs. Hannah Pike"]

  work_plainly(tab, 13)
  expect tally(tab) == "20, 0, 1, 0" and tab.is_visible("2 of 16 stories found")
}

test "a courtship that came too late is kept with its usual cards" {
  kept = keeping([:umbrella], moves_for(14))
  tab = open_with(kept + [:bag(:umbrella, :edith), :bag(:weather, :constance), :fling])
  open_entry(tab, "The Short Miss Ward")
  expect in_open_entry(tab, ".sequel") == ["A courtship, but it came too late."]

  start_again_by(tab, "Work the week again")
  open_entry(tab, "The Short Miss Ward")
  expect postmarks_in_open_entry(tab) == [
    "Postmarked Wendmouth, 12 October 1908",
    "Postmarked Nether Sallow, 13 October 1908",
    "Postmarked Wendmouth, 13 October 1908",
  ]
  expect in_open_entry(tab, ".words")[2].ends_with("Post it on Friday, or I shall ask her myself.")
  expect in_open_entry(tab, ".sequel") == ["A courtship, and all your fault."]
}

test "a Christmas story that had only just begun is kept whole, after October's postcards" {
  tab = open_with(christmas_moves(moves_for(15), 2, [(:soles, :gale)]))
  open_entry(tab, "Forty Souls")
  expect in_open_entry(tab, "cite") == ["Rev. Septimus Gale"]

  start_again_by(tab, "Start Christmas again")
  contents = contents_of(tab)
  expect contents[..2] == ["Christmas", "October"]
    and contents[2 + 21..] == [heading, "Forty Souls"]
  open_entry(tab, "Forty Souls")
  expect postmarks_in_open_entry(tab) == [
    "Postmarked Cold Ambry, 21 December 1908",
    "Postmarked Hull, 21 December 1908",
    "Postmarked Cold Ambry, 22 December 1908",
  ]

  start_again_by(tab, "Go back to a fresh October")
  expect contents_of(tab) == [heading, "Forty Souls"]
}

test "at Christmas, a story that October's postcards have isn't kept as well" {
  tab = open_with(christmas_moves(moves_for(15, [(:room, :loam)]), 2, [(:soles, :gale)]))
  start_again_by(tab, "Start Christmas again")
  expect from_heading_on(tab) == [heading, "Forty Souls"]
  expect contents_of(tab).count(it => it == room) == 1
}

fn expect_only_this_october(tab: BrowserTab) {
  expect from_heading_on(tab) == [heading, "Forty Souls"]
  contents = contents_of(tab)
  expect contents[..2] == ["Christmas", "October"] and contents[2..2 + 21].has(room)
  words = whole_album(tab)
  expect words.contains("the garden hums") and words.contains("Church or Chapel")
  expect not words.contains("plesiosaur") and not words.contains("Post it on Friday")
}

test "Christmas leaves out the stories of other Octobers, and the next October has them back" {
  set_time_limit(120s)
  tab = open_having_found([:colleague, :wrong_umbrella, :forty_souls], moves_for(15, [
    (:room, :loam),
  ]))
  expect tab.is_visible("3 of 16 stories found")
  expect from_heading_on(tab) == [heading, colleague, short_miss_ward, "Forty Souls"]
  words = whole_album(tab)
  expect words.contains("plesiosaur") and words.contains("Post it on Friday")

  tab.click("On to Christmas")
  tab.click("Notes")
  expect_only_this_october(tab)
  tab.reload()
  expect_only_this_october(tab)
  start_again_by(tab, "Start Christmas again")
  tab.click("Notes")
  expect_only_this_october(tab)

  start_again_by(tab, "Go back to a fresh October")
  expect contents_of(tab) == [heading, room, colleague, short_miss_ward, "Forty Souls"]
}

test "Christmas has no heading for earlier weeks if all that's kept is from other Octobers" {
  set_time_limit(120s)
  tab = open_having_found([:wrong_umbrella], moves_for(15))
  tab.click("On to Christmas")
  expect from_heading_on(tab) == []
  work_plainly(tab, 15)
  expect from_heading_on(tab) == []

  start_again_by(tab, "Work a fresh October")
  expect contents_of(tab) == [heading, short_miss_ward]
  open_entry(tab, short_miss_ward)
  expect in_open_entry(tab, "cite") == ["Miss Edith Ward", "Mr. Albert Finch", "Miss Edith Ward"]
}

// The first morning of October with every story found, just as the page saved it before any could
// be read again.
const old_save = `{"moves":[],"earlier_stories":["quiet_room","brothers","colleague",`
  + `"wrong_umbrella","cloth","fleet","sermons","navigation","head","royal_visit","elephant",`
  + `"fourpence","heaviest","second_opinion","gentleman_moved","millstone","forty_souls",`
  + `"gladstone","back_half","bertha","still_angel","tin_patient","fourteenth","nightshirt"]}`

test "an old save's stories are there at once, and none of their letters is in the rack or a house" {
  tab = open_save(old_save)
  contents = contents_of(tab)
  expect contents.size == 1 + 24 and contents[..2] == [heading, room]
  expect contents[24] == "The Late Mr. Pike"
  expect tab.texts(css(".slotted"))
    == ["The widow near the mill, Nether Sallow", "Mr. Thrupp at the red door, Nether Sallow"]
  expect letters_in_houses(tab) == 0
}

test "a new player's album has no heading for earlier weeks" {
  expect contents_of(open_after(0)) == []
}

test "kept stories go as the endings list them, however the save has them" {
  found = Story.all.reversed() + [Story.cloth]
  listed = [moves_for(15), christmas_moves(moves_for(15), 15)].flat_map(
    moves => open_having_found(found, moves).texts(css(".found"))
  )
  expect listed.size == 24 and contents_of(open_having_found(found, [])) == [heading] + listed
}

const whims: List<Whim> = [:confidant, :guess(:blount), :leave, :owner, :guess(:rudd)]

// A careless year, stopped after this many of its thirty bags.
fn careless_year(bags: Int) -> List<Move> {
  october = careless_moves(min(bags, 15), whims)
  if bags <= 15 { return october }
  careless_moves(bags - 15, whims, after: october + [:on_to_christmas])
}

fn story_titles(tab: BrowserTab) -> List<Text> {
  contents_of(tab).filter(line => Story.all.any(story => story.title == line)).sorted()
}

fn titles_of(stories: [Story]) -> List<Text> { stories.map(story => Text(story.title)).sorted() }

test "the album has each found story once, but another October's at Christmas, and loses none" {
  set_time_limit(120s)
  (bags, button) = each(
    (1, "Start the week again"),
    (8, "Start the week again"),
    (15, "Work the week again"),
    (20, "Start Christmas again"),
    (20, "Go back to a fresh October"),
    (30, "Work Christmas again"),
    (30, "Work a fresh October"),
  )
  moves = careless_year(bags)
  earlier = Story.all.filter(story => Int(story) % 3 == 0)
  weeks = year_after(moves).weeks()
  begun = Story.all.filter(
    story => weeks.any(week => week.letters_in(:house(story.stranger)).has(story.letter))
  )
  in_october = titles_of(Story.all.filter(story => begun.has(story) or earlier.has(story)))
  at_christmas = titles_of(
    Story.all.filter(
      story => begun.has(story) or (earlier.has(story) and story.letter.season == :christmas)
    )
  )
  expect at_christmas.size < in_october.size < 24

  tab = open_having_found(earlier, moves)
  expect story_titles(tab) == if bags > 15 { at_christmas } else { in_october }
  start_again_by(tab, button)
  if button.contains("Christmas") {
    expect story_titles(tab) == at_christmas
    start_again_by(tab, "Go back to a fresh October")
  }

  expect story_titles(tab) == in_october
}

// The van, each village and the notes, and then the next pouch and the tally if there is one.
fn all_but_the_album(tab: BrowserTab) -> List<Text> {
  tab.click("Notes")
  var seen = List<Text>()
  for station in [Station.ambry, Station.wendmouth, Station.sallow] {
    look_at(tab, station)
    seen += tab.texts(css("body")) + ["{tab.count(css(".kept-letter"))} in its houses"]
  }

  fling_asked_or_not(tab)
  seen += tab.texts(css(".pouch"))
  go_on(tab)
  seen + tab.texts(css(".slotted, dd, .books"))
}

test "kept stories make no difference to the rack, bags, houses, pouches, notes or tally" {
  set_time_limit(120s)
  moves = before_last_fling(careless_year(each(1, 8, 15, 16, 23, 30)))
  expect all_but_the_album(open_having_found(Story.all, moves))
    == all_but_the_album(open_with(moves))
}
