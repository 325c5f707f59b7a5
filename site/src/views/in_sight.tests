// What the player is reading stays in sight, whatever the page does around it.
import test_tabs { BoundingBox, BrowserTab, css, open_tab, wait }
import ../rules/clerk { christmas_moves, every_mistake, moves_for }
import ../rules/people { Person }
import ../rules/stories { Story }
import ./boxes { Screen, is_inside, show_on, window_of }
import ./player {
  bag_for, fling_anyway, fling_bag, go_on, in_open_entry, open_after, open_entry, open_having_found,
  open_with, start_again_by,
}

with test_tabs

// The part of the open book that's in the window.
fn book_view(tab: BrowserTab, screen: Screen) -> BoundingBox {
  page = tab.bounding_box(css(".books .page"))
  (top, bottom) = (max(page.y, 0.0), min(page.y + page.height, F64(screen.height)))
  BoundingBox { ..page, y: top, height: bottom - top }
}

// Turns the wheel until something in the book is this far down its view, from 0 to 1, or as near
// to that as the book can scroll.
fn scroll_to_height(tab: BrowserTab, screen: Screen, target: Str, fraction: F64) {
  tab.hover(target)
  shown = book_view(tab, screen)
  box = tab.bounding_box(target)
  tab.scroll_by(target, 0.0, box.y - shown.y - fraction * (shown.height - box.height))
  wait(200ms)
}

fn is_start_of_entry_in_sight(tab: BrowserTab, screen: Screen) -> Bool {
  wait(100ms)
  shown = book_view(tab, screen)
  ["summary", ".letter"].all(
    part => is_inside(tab.bounding_box(css(".books details[open] {part}")), shown)
  )
}

test "a story opens at its beginning, after the one above it has been read down" {
  screen = each(Screen.laptop, Screen.phone)
  tab = open_having_found(Story.all, [])
  show_on(tab, screen)
  open_entry(tab, "My Learned Colleague")
  next = css(".thread-title", text: "The Short Miss Ward")
  scroll_to_height(tab, screen, next, 0.5)
  tab.click(next)
  expect is_start_of_entry_in_sight(tab, screen)
  expect in_open_entry(tab, ":is(.thread-title, .letter b)")
    == ["The Short Miss Ward", "Mr. Albert Finch wrote:"]
}

type Means = mouse | finger | keyboard

fn choose(tab: BrowserTab, target: Str, means: Means) {
  match means {
    :mouse => tab.click(target)
    :finger => tab.tap(target)
    :keyboard => tab.press_in(target, "enter")
  }
}

test "each entry opens with its title and its letter in sight, wherever the title was" {
  set_time_limit(240s)
  (screen, means, legs) = each(
    (Screen.laptop, Means.mouse, 0),
    (Screen.laptop, Means.keyboard, 15),
    (Screen.laptop, Means.finger, 15),
    (Screen.phone, Means.finger, 0),
    (Screen.phone, Means.keyboard, 0),
    (Screen.phone, Means.mouse, 15),
  )
  tab = open_having_found(Story.all, moves_for(legs, every_mistake(:october)[..8]))
  show_on(tab, screen)
  tab.click("Postcards")
  entries = tab.count(css(".books details"))
  expect entries == if legs == 0 { 24 } else { 21 + 16 }

  // Down the book, and then a few on the way back.
  var out_of_sight = List<Int>()
  for turn, at in List.filled_by(entries, at => at + 1) + [20, 10, 1] {
    title = css(".books details:nth-of-type({at}) summary")
    scroll_to_height(tab, screen, title, [0.0, 0.5, 1.0][turn % 3])
    choose(tab, title, means)
    expect tab.count(css(".books details[open]:nth-of-type({at})")) == 1
    if not is_start_of_entry_in_sight(tab, screen) { out_of_sight.push(at) }
  }

  expect out_of_sight == []
}

// All of it is in the window, and it lies over nothing else.
fn is_advice_in_sight(tab: BrowserTab, screen: Screen) -> Bool {
  wait(100ms)
  guard = tab.bounding_box(css(".guard"))
  others = tab.bounding_boxes(css(".van > header, main, .books, [data-kind]"))
  is_inside(guard, window_of(screen)) and not others.any(box => box.overlaps(guard))
}

test "in a small window, the guard is seen to warn that Mr. Finch needs a push" {
  screen = each(Screen.phone, Screen.small)
  tab = open_after(10)
  show_on(tab, screen)
  bag_for(tab, :bunce)
  fling_bag(tab)
  go_on(tab)
  expect tab.has_text(css(".guard"), "One more from Finch. If nobody gives him a push today")
  expect is_advice_in_sight(tab, screen)
}

test "the guard's advice is in sight after each pouch that leads to a station, however it's closed" {
  set_time_limit(240s)
  (screen, is_christmas) =
    each((Screen.phone, false), (Screen.small, false), (Screen.sideways, true))
  tab = open_with(if is_christmas { christmas_moves(moves_for(15), 0) } else { [] })
  show_on(tab, screen)
  tab.set_reduced_motion(true)
  tab.set_frame_rate(10)
  var unseen = List<Int>()
  for leg in 1..=14 {
    fling_anyway(tab)
    if leg % 4 == 3 { tab.press("escape") } else { choose(tab, css(".onward"), Means.all[leg % 4]) }
    expect tab.is_focused(css("#work"))
    if not is_advice_in_sight(tab, screen) { unseen.push(leg) }
  }

  expect unseen == []
}

test "the guard's advice is in sight when a week begins, whichever way it does" {
  set_time_limit(240s)
  screen = each(Screen.phone, Screen.small)
  christmas = christmas_moves(moves_for(15), 15)
  var unseen = List<Text>()
  for (moves, button) in [
    (moves_for(15), "On to Christmas"),
    (moves_for(15), "Work the week again"),
    (moves_for(4), "Start the week again"),
    (christmas, "Work Christmas again"),
    (christmas, "Work a fresh October"),
    (christmas_moves(moves_for(15), 4), "Start Christmas again"),
    (christmas_moves(moves_for(15), 4), "Go back to a fresh October"),
  ] {
    tab = open_with(moves)
    show_on(tab, screen)
    if button == "On to Christmas" { tab.click(button) } else { start_again_by(tab, button) }
    if not is_advice_in_sight(tab, screen) { unseen.push(button) }
    tab.close()
  }

  expect unseen == []
}

test "the guard's advice is in sight after the instructions, even if they were scrolled too far" {
  screen = each(Screen.phone, Screen.small, Screen.sideways)
  tab = open_tab("/")
  show_on(tab, screen)
  for _ in 0..3 {
    tab.scroll_by("To the sorting desk", 0.0, 600.0)
    wait(1s)
  }

  tab.click("To the sorting desk")
  expect is_advice_in_sight(tab, screen)
}

// How far something is below the top of the book.
fn place_in_book(tab: BrowserTab, target: Str) -> F64 {
  tab.bounding_box(target).y - tab.bounding_box(css(".books .page")).y
}

fn has_come_up(tab: BrowserTab, person: Person) -> Bool {
  tab.texts(css(".person-card h2")) == [person.full_name()]
    and tab.texts(css(".line [aria-selected=true]")) == [Text(person.station.label)]
    and tab.is_focused(css(".person-card"))
}

test "a name in the notes stays where it is, while the card and the village come up" {
  tab = open_after(6)
  show_on(tab, :laptop)
  tab.click("Notes")
  tab.scroll_by(css(".books .page"), 0.0, 5000.0)
  wait(200ms)
  for person in [Person.constance, Person.gale] {
    name = css("#notes-on-{person.name} .link")
    tab.hover(name)
    before = place_in_book(tab, name)
    tab.click(name)
    wait(300ms)
    expect has_come_up(tab, person)
    expect place_in_book(tab, name) == before
  }
}

// By Friday some cards are much longer than others. In a narrow window they make the desk taller.
test "no name in either book moves or leaves the book's view when it's chosen" {
  set_time_limit(240s)
  (screen, book, moves) = each(
    (Screen.laptop, "Notes", moves_for(14)),
    (Screen.narrow, "Notes", moves_for(14)),
    (Screen.narrow, "Directory", moves_for(14)),
    (Screen.laptop, "Notes", christmas_moves(moves_for(15), 8)),
    (Screen.phone, "Notes", moves_for(14)),
  )
  tab = open_with(moves)
  show_on(tab, screen)
  tab.set_reduced_motion(true)
  tab.click(book)
  names = tab.texts(css(".books .link"))
  expect names.size == Person.all.size

  var moved = List<Text>()
  for turn, words in names {
    name = css(".books .link", text: words)
    scroll_to_height(tab, screen, name, [0.99, 0.01][turn % 2])
    before = place_in_book(tab, name)
    choose(tab, name, Means.all[turn % 3])
    wait(100ms)
    is_in_view = is_inside(tab.bounding_box(name), tab.bounding_box(css(".books .page")))
    is_among_neighbours = tab.texts(css(".books .link")) == names
    if place_in_book(tab, name) != before or not is_in_view or not is_among_neighbours {
      moved.push(words)
    }

    person = Person.all.first_where(it => words.contains(it.forename)) else panic("no such name")
    expect has_come_up(tab, person)
    expect is_inside(tab.bounding_box(css(".person-card h2")), window_of(screen))
  }

  expect moved == []
}
