// The stories that the album keeps from earlier weeks.
import test_tabs { BrowserTab, css }
import ../rules/clerk { christmas_moves, keeping, moves_for }
import ../rules/moves { Move }
import ../rules/stories { Story }
import ./player {
  IdleScroller, bag_for, contents_of, fling_bag, from_heading_on, go_on, open_after, open_having_found, open_save, open_with,
  work_plainly,
}
import ./rack { RackScroller }

with test_tabs
with RackScroller = IdleScroller {}

const heading = "From earlier weeks"
const room = "A Room That Does Not Tick"
const colleague = "My Learned Colleague"

fn start_again_by(tab: BrowserTab, button: Str) {
  tab.click(button)
  tab.click("Start again")
}

fn open_story(tab: BrowserTab, title: Str) {
  tab.click("Postcards")
  tab.click(css(".books .thread-title", text: title))
}

fn in_open_story(tab: BrowserTab, selector: Str) -> List<Text> {
  tab.texts(css("details[open] {selector}"))
}

// The letter comes before the first card.
fn postmarks(tab: BrowserTab) -> List<Text> {
  List.filled_by(
    tab.count(css("details[open] .postcard")),
    at => tab.name_of(css("details[open] .postcard:nth-child({at + 2}) .postage svg")),
  )
}

// Col. Blount passes the widow's letter on to Mrs. Loam.
fn open_with_two_stories() -> BrowserTab { open_after(15, [(:bone, :winnie), (:room, :blount)]) }

test "two stories are kept when October is worked again, and one is told without its go-between" {
  tab = open_with_two_stories()
  expect from_heading_on(tab) == []
  open_story(tab, room)
  expect in_open_story(tab, "cite")[0] == "Col. Hector Blount"

  start_again_by(tab, "Work the week again")
  expect contents_of(tab) == [heading, room, colleague]
  open_story(tab, room)
  expect in_open_story(tab, ".letter b") == ["Mr. Edwin Moss wrote:"]
  expect in_open_story(tab, "cite") == ["Mrs. Ada Loam", "Mr. Edwin Moss", "Mrs. Ada Loam"]
  expect postmarks(tab) == [
    "Postmarked Nether Sallow, 12 October 1908",
    "Postmarked Bath, 12 October 1908",
    "Postmarked Nether Sallow, 12 October 1908",
  ]

  open_story(tab, colleague)
  expect postmarks(tab) == [
    "Postmarked Cold Ambry, 12 October 1908",
    "Postmarked Oxford, 12 October 1908",
    "Postmarked Cold Ambry, 13 October 1908",
    "Postmarked Oxford, 13 October 1908",
  ]
  expect in_open_story(tab, ".sequel") == ["A friendship, and all your fault."]
  tab.reload()
  expect contents_of(tab) == [heading, room, colleague]
}

test "a story that's begun again leaves the list, but one whose letter goes to its owner doesn't" {
  set_time_limit(120s)
  tab = open_with_two_stories()
  start_again_by(tab, "Work the week again")
  work_plainly(tab, 1)
  bag_for(tab, :winnie)
  expect from_heading_on(tab) == [heading, room, colleague]
  fling_bag(tab)
  go_on(tab)
  expect contents_of(tab) == [
    colleague,
    "“The widow near the mill, Nether Sallow”",
    "“Mr. Thrupp at the red door, Nether Sallow”",
    heading,
    room,
  ]

  open_story(tab, colleague)
  expect in_open_story(tab, "cite") == ["Miss Winnie Tapp"]
  expect in_open_story(tab, ".sequel") == ["To be continued in the next pouch…"]
  open_story(tab, "“The widow near the mill, Nether Sallow”")
  expect in_open_story(tab, "cite") == ["Mrs. Hannah Pike"]

  work_plainly(tab, 13)
  expect tab.texts(css("dd")) == ["20", "0", "1", "0"] and tab.is_visible("2 of 16 stories found")
}

test "a courtship that came too late is kept with its usual cards" {
  kept = keeping([:umbrella], moves_for(14))
  tab = open_with(kept + [:bag(:umbrella, :edith), :bag(:weather, :constance), :fling])
  open_story(tab, "The Short Miss Ward")
  expect in_open_story(tab, ".sequel") == ["A courtship, but it came too late."]

  start_again_by(tab, "Work the week again")
  open_story(tab, "The Short Miss Ward")
  expect postmarks(tab) == [
    "Postmarked Wendmouth, 12 October 1908",
    "Postmarked Nether Sallow, 13 October 1908",
    "Postmarked Wendmouth, 13 October 1908",
  ]
  expect in_open_story(tab, ".words")[2].ends_with("Post it on Friday, or I shall ask her myself.")
  expect in_open_story(tab, ".sequel") == ["A courtship, and all your fault."]
}

test "a Christmas story that had only just begun is kept whole, after October's postcards" {
  tab = open_with(christmas_moves(moves_for(15), 2, [(:soles, :gale)]))
  open_story(tab, "Forty Souls")
  expect in_open_story(tab, "cite") == ["Rev. Septimus Gale"]

  start_again_by(tab, "Start Christmas again")
  contents = contents_of(tab)
  expect contents[..2] == ["Christmas", "October"]
    and contents[2 + 21..] == [heading, "Forty Souls"]
  open_story(tab, "Forty Souls")
  expect postmarks(tab) == [
    "Postmarked Cold Ambry, 21 December 1908",
    "Postmarked Hull, 21 December 1908",
    "Postmarked Cold Ambry, 22 December 1908",
  ]

  start_again_by(tab, "Go back to a fresh October")
  expect contents_of(tab) == [heading, "Forty Souls"]
}

test "at Christmas, a story that October's postcards have isn't kept as well" {
  tab = open_with(christmas_moves(moves_for(15, [(:room, :loam)]), 2, [(:soles, :gale)]))
  start_again_by(tab, "Start Christmas again")
  expect from_heading_on(tab) == [heading, "Forty Souls"]
  expect contents_of(tab).count(it => it == room) == 1
}

// The first morning of October with every story found, just as the page saved it before any could
// be read again.
const old_save = `{"moves":[],"earlier_stories":["quiet_room","brothers","colleague",`
  + `"wrong_umbrella","cloth","fleet","sermons","navigation","head","royal_visit","elephant",`
  + `"fourpence","heaviest","second_opinion","gentleman_moved","millstone","forty_souls",`
  + `"gladstone","back_half","bertha","still_angel","tin_patient","fourteenth","nightshirt"]}`

test "an old save's stories are there at once, and none of their letters is in the rack or a house" {
  tab = open_save(old_save)
  contents = contents_of(tab)
  expect contents.size == 1 + 24 and contents[..2] == [heading, room]
  expect contents[24] == "The Late Mr. Pike"
  expect tab.texts(css(".slotted"))
    == ["The widow near the mill, Nether Sallow", "Mr. Thrupp at the red door, Nether Sallow"]
  for village in ["Cold Ambry", "Wendmouth", "Nether Sallow"] {
    tab.click(css("[role=tab]", text: village))
    expect tab.count(css(".kept-letter")) == 0
  }
}

test "a new player's album has no heading" { expect contents_of(open_after(0)) == [] }

test "kept stories go as the endings list them, however the save has them" {
  found = Story.all.reversed() + [Story.cloth]
  listed = [moves_for(15), christmas_moves(moves_for(15), 15)].flat_map(
    moves => open_having_found(found, moves).texts(css(".found"))
  )
  expect listed.size == 24 and contents_of(open_having_found(found, [])) == [heading] + listed
}
