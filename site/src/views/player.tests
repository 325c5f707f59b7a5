// Steps that the page tests share.
import json
import test_tabs { BrowserTab, css, open_tab, wait }
import ../rules/addresses { written }
import ../rules/clerk { moves_for }
import ../rules/letters { Letter }
import ../rules/moves { Move }
import ../rules/people { Person }
import ../rules/stories { Story }
import ../rules/valley { Station }
import ./rack { RackScroller }

// This lets a test stay in the simulated browser, which is much quicker but has no layout.
pub data IdleScroller {}

pub IdleScroller is RackScroller {
  fn show_chosen_slot(self) {}
}

pub fn save_of(moves: List<Move>) -> Text { "\{\"moves\":{json.encode(moves)}}" }

pub fn saved_moves_are(tab: BrowserTab, moves: List<Move>) -> Bool {
  saved = tab.stored(:local, "progress") else ""
  saved.replace(`,"earlier_stories":[]`, "") == save_of(moves)
}

pub fn open_with(moves: List<Move>) -> BrowserTab { open_save(save_of(moves)) }

pub fn open_having_found(stories: List<Story>, moves: List<Move>) -> BrowserTab {
  open_save("\{\"moves\":{json.encode(moves)},\"earlier_stories\":{json.encode(stories)}}")
}

pub fn open_save(save: Str) -> BrowserTab {
  tab = open_tab("/")
  tab.store(:local, "progress", save)
  tab.store(:local, "instructed", "true")
  tab.reload()
  tab
}

// Opens a week in which some legs have been worked already.
pub fn open_after(legs: Int, mistakes: [(Letter, Person)] = []) -> BrowserTab {
  open_with(moves_for(legs, mistakes))
}

// This goes by the words that show, since a screen reader is also told where the train is.
pub fn look_at(tab: BrowserTab, station: Station) {
  tab.click(css("[role=tab]", text: station.label))
}

pub fn call_on(tab: BrowserTab, person: Person) {
  look_at(tab, person.station)
  tab.click(css("#house-{person.name}"))
}

pub fn bag_for(tab: BrowserTab, person: Person) {
  call_on(tab, person)
  tab.click("Bag it for {person.short_name()}")
}

pub fn check_against(tab: BrowserTab) -> List<Text> {
  tab.click("Check against the address")
  tab.texts(css(".comparison li"))
}

// Picks up the letter in hand with the mouse, and holds it over something.
pub fn carry_to(tab: BrowserTab, selector: Str) {
  tab.resize(1280, 800)
  wait(1s)
  tab.point_at(css(".grip"), 100.0, 100.0)
  tab.pointer_down()
  tab.point_at(css(".grip"), 100.0, 60.0)
  tab.point_at(css(selector), 30.0, 15.0)
  wait(100ms)
}

pub fn wait_for_bag_to_land() { wait(1200ms) }

// This is for an empty rack, about which nothing is asked.
pub fn fling_bag(tab: BrowserTab) {
  tab.click(css("#fling"))
  wait_for_bag_to_land()
}

// This fails unless the clerk is asked about letters in the rack.
pub fn fling_anyway(tab: BrowserTab) {
  tab.click(css("#fling"))
  tab.click("Fling anyway")
  wait_for_bag_to_land()
}

pub fn fling_asked_or_not(tab: BrowserTab) {
  if tab.count(css(".slotted")) == 0 { fling_bag(tab) } else { fling_anyway(tab) }
}

pub fn go_on(tab: BrowserTab) { tab.click(css(".onward")) }

pub fn start_again_by(tab: BrowserTab, button: Str) {
  tab.click(button)
  tab.click("Start again")
}

// Works some legs, going by what the envelopes say, and sends every letter to its owner.
pub fn work_plainly(tab: BrowserTab, legs: Int) {
  for _ in 0..legs {
    for address in tab.texts(css(".slotted")) {
      letter = Letter.all.first_where(it => written(it) == address) else panic("no such letter")
      tab.click(address)
      bag_for(tab, letter.intended)
    }

    fling_bag(tab)
    go_on(tab)
  }
}

// Flings every bag that's left with nothing in it, and returns the slots before the last.
pub fn let_the_post_pile_up(tab: BrowserTab) -> List<Text> {
  var slots = List<Text>()
  while tab.count(css("#fling")) == 1 {
    slots = tab.texts(css(".slotted"))
    fling_anyway(tab)
    go_on(tab)
  }

  slots
}

// The ending's counts: as addressed, passed on, answered by a stranger and left in the van.
pub fn tally(tab: BrowserTab) -> Text { tab.texts(css("dd")).join(", ") }

// How many letters are drawn at the houses of all three villages.
pub fn letters_in_houses(tab: BrowserTab) -> Int {
  var count = 0
  for station in [Station.ambry, Station.wendmouth, Station.sallow] {
    look_at(tab, station)
    count += tab.count(css(".kept-letter"))
  }

  count
}

// The album's headings and titles, from top to bottom.
pub fn contents_of(tab: BrowserTab) -> List<Text> {
  tab.click("Postcards")
  tab.texts(css(".books :is(h2, .thread-title)"))
}

pub fn from_heading_on(tab: BrowserTab) -> List<Text> {
  contents = contents_of(tab)
  at = contents.find_where(it => it == "From earlier weeks") else return []
  contents[at..]
}

// Turns to the album, and opens the entry that has this title.
pub fn open_entry(tab: BrowserTab, title: Str) {
  tab.click("Postcards")
  tab.click(css(".books .thread-title", text: title))
}

pub fn in_open_entry(tab: BrowserTab, selector: Str) -> List<Text> {
  tab.texts(css("details[open] {selector}"))
}

// The letter comes before the first card.
pub fn postmarks_in_open_entry(tab: BrowserTab) -> List<Text> {
  List.filled_by(
    tab.count(css("details[open] .postcard")),
    at => tab.name_of(css("details[open] .postcard:nth-child({at + 2}) .postage svg")),
  )
}

// The album's headings, and the words of every entry, each of which is opened in turn.
pub fn whole_album(tab: BrowserTab) -> Text {
  var words = contents_of(tab).join("")
  for at in 1..=tab.count(css(".books details")) {
    tab.click(css(".books details:nth-of-type({at}) summary"))
    words.add(tab.texts(css("details[open]")).join(""))
  }

  words
}
