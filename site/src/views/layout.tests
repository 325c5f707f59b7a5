import test_tabs { BrowserTab, css, wait }
import ../rules/clerk {
  before_last_fling, christmas_moves, every_mistake, keeping, moves_for, october_for,
  unsorted_christmas,
}
import ../rules/legacy { Errand }
import ../rules/letters { Letter }
import ../rules/moves { Move, replay }
import ../rules/people { Person, residents }
import ../rules/stories { Story }
import ./boxes { Screen, are_apart, is_inside, show_on, window_of }
import ./player {
  bag_for, call_on, fling_asked_or_not, fling_bag, go_on, open_after, open_entry, open_having_found,
  open_with,
}

with test_tabs

fn fits_on_envelope(tab: BrowserTab, selector: Str) -> Bool {
  is_inside(tab.bounding_box(css(selector)), tab.bounding_box(css(".envelope")))
}

test "every address and every message of October fits on its envelope" {
  set_time_limit(120s)

  // Only the umbrella letter is sorted, so that the other twenty pile up and the last is the
  // proposal.
  flings = List.filled(12, Move.fling)
  tab = open_with(flings[..2] + [Move.bag(:umbrella, :edith)] + flings)
  show_on(tab, :laptop)
  for slot in 1..=20 {
    tab.click(css(".rack li:nth-child({slot}) button"))
    expect not tab.overflows_horizontally(css(".address"))
    tab.click("Hold it to the lamp")
    wait(1s)
    expect fits_on_envelope(tab, ".message footer")
  }
}

// Until Friday's last run, every letter goes to the next person who'll send it back.
fn returned_at_every_call() -> List<Move> {
  var moves = List<Move>()
  for _ in 0..14 {
    week = replay(moves)
    for letter in week.letters_in(:rack) {
      reader = residents(week.station())
        .first_where(it => week.can_bag(letter, it) and not letter.subject.is_familiar_to(it))
      if reader is some(person) { moves.push(:bag(letter, person)) }
    }

    moves.push(:fling)
  }

  moves
}

test "however often a letter has come back, its endorsement covers neither address nor postmark" {
  set_time_limit(120s)
  is_animated = each(false, true)
  tab = open_with(returned_at_every_call())
  tab.set_reduced_motion(not is_animated)
  expect tab.texts(css(".slotted"))[0] == "The widow near the mill, Nether Sallow"
  var spoiled = List<Int>()

  // The letter in the last slot has only just come aboard.
  for slot in 1..=20 {
    tab.click(css(".rack li:nth-child({slot}) button"))
    if is_animated { wait(1s) }
    endorsement = tab.bounding_box(css(".endorsement"))
    writing = tab.bounding_boxes(css(".address p, .in-hand .postage"))
    expect writing.size >= 3
    if writing.any(box => box.overlaps(endorsement)) { spoiled.push(slot) }
  }

  expect spoiled == []
}

test "the desk, the pouch and the ending all fit a phone" {
  tab = open_after(14, [(:umbrella, :edith), (:hat, :josiah)])
  show_on(tab, :small_phone)
  call_on(tab, :constance)
  expect not tab.overflows_horizontally(css("html"))
  bag_for(tab, :constance)
  fling_bag(tab)
  expect not tab.overflows_horizontally(css("dialog"))
  expect not tab.overflows_horizontally(css(news))
  tab.click("End of the line")
  expect not tab.overflows_horizontally(css("html"))
}

// The part of the pouch that scrolls. What's scrolled out of it isn't drawn.
const news = ":is(dialog, dialog *):has(> section)"

fn is_onward_over_words(tab: BrowserTab) -> Bool {
  button = tab.bounding_box(css(".onward"))
  words = tab.bounding_boxes(css("dialog :is(h2, h3, p, cite)"))
  tab.bounding_box(css(news)).overlaps(button) and words.any(box => box.overlaps(button))
}

test "however a full pouch is scrolled, its button is in sight and clear, and all of it can be read" {
  set_time_limit(120s)
  (screen, is_animated) = each(
    (Screen.laptop, true),
    (Screen.laptop, false),
    (Screen.small_phone, false),
    (Screen.sideways, false),
  )
  tab = open_after(2)
  show_on(tab, screen)
  tab.set_reduced_motion(not is_animated)
  bag_for(tab, :edith)
  bag_for(tab, :fell)
  fling_bag(tab)
  if is_animated { wait(1s) }
  pane = tab.bounding_box(css(news))

  for _ in 0..20 {
    expect is_inside(tab.bounding_box(css(".onward")), window_of(screen))
    expect not is_onward_over_words(tab)
    tab.scroll_by(css(news), 0.0, 40.0)
    wait(200ms)
  }

  expect is_inside(tab.bounding_box(css(".sighting:last-child")), pane)
}

test "a full pouch can be scrolled from the keyboard" {
  tab = open_with(moves_for(2) + [:bag(:umbrella, :edith), :bag(:complaint, :fell)])
  show_on(tab, :small_phone)
  fling_bag(tab)
  tab.press("end")
  wait(1s)
  expect tab.bounding_box(css(news)).overlaps(tab.bounding_box(css(".sighting:last-child")))
}

// A letter is in the rack, and each bag has the longest label that it could.
const full_bags: List<Move> = [
  :fling, :fling, :bag(:room, :samuel), :bag(:bone, :blount), :bag(:umbrella, :constance),
]

test "at any width, no button or sack lies over another, and the page doesn't scroll sideways" {
  set_time_limit(120s)
  tab = open_with(full_bags)
  has_card_on_desk = each(true, false)
  if has_card_on_desk { call_on(tab, :constance) }
  wait(1s)

  // Each layout is tightest at its first pixel, which is one more than a multiple of 20.
  windows = [(320, 900), (1100, 800)] + List.filled_by(56, step => (321 + 20 * step, 900))
  var overlapping = List<Int>(), too_wide = List<Int>()
  for (width, height) in windows {
    tab.resize(width, height)
    expect tab.is_visible(css("#bag-wendmouth .tag")) and tab.is_visible(css("#fling"))
    boxes = tab.bounding_boxes(css(":is(header, main) button, .sack"))
    if not are_apart(boxes) { overlapping.push(width) }
    if tab.overflows_horizontally(css("html")) { too_wide.push(width) }
  }

  expect (overlapping, too_wide) == ([], [])
}

// Whether the ending's buttons are wholly within a window of 1280 by 800, once the last bag has
// gone.
fn are_last_buttons_in_sight(moves: List<Move>) -> Bool {
  tab = open_with(before_last_fling(moves))
  show_on(tab, :laptop)
  fling_asked_or_not(tab)
  go_on(tab)
  buttons = tab.bounding_boxes(css(".ending button"))
  not buttons.is_empty() and buttons.all(box => is_inside(box, window_of(:laptop)))
}

test "at 1280 by 800, each of October's endings shows its buttons without scrolling" {
  set_time_limit(120s)
  all_stories = every_mistake(:october)
  mistakes =
    each(List<(Letter, Person)>(), all_stories, all_stories + [(Letter.proposal, Person.sprat)])
  expect are_last_buttons_in_sight(moves_for(15, mistakes))
}

test "at 1280 by 800, each of Christmas's endings shows its buttons without scrolling" {
  set_time_limit(120s)
  (errand, is_delivered) = (each(Errand.all), each(true, false))
  october = if errand == :licence {
    moves_for(15, every_mistake(:october))
  } else {
    october_for(errand)
  }

  moves = christmas_moves(october, 15, every_mistake(:christmas))
  expect are_last_buttons_in_sight(
    if is_delivered { moves } else { keeping([errand.letter], moves) }
  )
}

test "every address and every message of Christmas fits on its envelope" {
  set_time_limit(120s)
  (moves, slots) = each((unsorted_christmas(), 20), (christmas_moves(moves_for(15), 0), 1))
  tab = open_with(moves)
  show_on(tab, :laptop)
  tab.set_reduced_motion(true)
  for slot in 1..=slots {
    tab.click(css(".rack li:nth-child({slot}) button"))
    expect not tab.overflows_horizontally(css(".address"))
    tab.click("Hold it to the lamp")
    expect fits_on_envelope(tab, ".message p") and fits_on_envelope(tab, ".message footer")
  }
}

test "two weeks' notes on a card don't push the button that flings out of sight" {
  tab = open_with(christmas_moves(moves_for(15, every_mistake(:october)), 14))
  show_on(tab, :laptop)
  call_on(tab, :rudd)
  wait(1s)
  notes = tab.texts(css(".notes li"))
  expect notes.size == 8 and notes[0].starts_with("Goes round as Father Christmas")
  expect is_inside(tab.bounding_box(css("#fling")), window_of(:laptop))
}

test "Christmas's three buttons fit beside the title, and its ending fits a phone" {
  tab = open_with(christmas_moves(moves_for(15), each(0, 15)))
  for width in [320, 421, 1081] {
    tab.resize(width, 800)
    expect are_apart(tab.bounding_boxes(css("h1, :is(header, .ending) button")))
    expect not tab.overflows_horizontally(css("html")) and not tab.overflows_horizontally(css("h1"))
  }
}

test "the fullest album fits a phone, and its last heading stands clear of the postcards above" {
  set_time_limit(120s)
  tab = open_having_found(Story.all, christmas_moves(moves_for(15, every_mistake(:october)), 15))
  tab.resize(320, 740)
  open_entry(tab, "The Late Mr. Pike")
  expect tab.count(css(".books details")) == 20 + 21 + 8
  expect not tab.overflows_horizontally(css("html"))
  expect not tab.overflows_horizontally(css(".books .page"))
  above = tab.bounding_box(css(".books details:nth-of-type({20 + 21})"))
  expect tab.bounding_box(css(".books h2:last-of-type")).y >= above.y + above.height + 10.0
}
