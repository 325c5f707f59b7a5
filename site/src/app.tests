import test_tabs { BrowserTab, css, open_tab }
import ./rules/addresses { written }
import ./rules/clerk {
  Whim, before_last_fling, careless_moves, christmas_moves, every_mistake, moves_for,
}
import ./rules/moves { Move, replay }
import ./rules/people { Person, residents }
import ./rules/valley { Station }
import ./views/player { fling_bag, look_at, open_after, open_with }

with test_tabs

test "the instructions open on the first visit, and after that only when asked for" {
  tab = open_tab("/")
  tab.click("To the sorting desk")
  tab.reload()
  expect not tab.is_visible("To the sorting desk")
  tab.click("How to play")
  expect tab.is_visible("To the sorting desk")
}

test "README.md's example goes as it's shown, from a first visit to the first postcard" {
  tab = open_tab("/")
  tab.click("To the sorting desk")
  expect tab.texts(css(".address p")) == ["The widow", "near the mill", "Nether Sallow"]
  tab.click("Hold it to the lamp")
  expect tab.has_text(css(".message"), "somewhere that does not tick")
  for name in ["Mrs. Loam", "Mr. J. Thrupp"] {
    tab.click(css(".house", text: name))
    tab.click("Bag it for {name}")
  }

  fling_bag(tab)
  expect tab.texts(css(".pouch .thread-title"))[0] == "A Room That Does Not Tick"
  expect tab.texts(css(".pouch cite"))[0] == "Mrs. Ada Loam"
  expect tab.texts(css(".pouch .words"))[0]
    == "I cannot think who told you, for I had only just thought of it myself. It was my husband's "
      + "room. Nothing in it ticks. I should warn you that the garden hums."
}

test "the page survives someone who presses things at random" {
  set_time_limit(120s)
  tab = open_after(each(0, 8, 14))
  tab.run_random_steps(60)
}

test "at Christmas, the page survives someone who presses things at random" {
  set_time_limit(120s)
  tab = open_with(christmas_moves(moves_for(15, every_mistake(:october)), each(3, 15)))
  tab.run_random_steps(40)
}

const whims: List<Whim> = [
  :guess(:fell), :confidant, :leave, :guess(:pike), :owner, :take_back, :guess(:crake),
]

test "each letter that has come aboard is drawn once, in the place where it is" {
  expect_letters_in_place(careless_moves(each(1, 3, 5, 8, 10, 12, 13, 15), whims))
}

test "at Christmas, each of its own letters is drawn once in its place, and none of October's is" {
  monday = careless_moves(15, whims) + [:on_to_christmas]
  expect_letters_in_place(careless_moves(each(2, 9, 15), whims, after: monday))
}

fn expect_letters_in_place(flung: [Move]) {
  // The last bag is still aboard, so that any of the three may have letters in it.
  moves = before_last_fling(flung)
  var slots = List<Text>(), tags = List<(Text, Text)>(), keepers = List<Person>()
  for letter, place in replay(moves).places {
    match place {
      :slot => slots.push(written(letter))
      :bagged_for(person) => tags.push(
        (
          Text(person.station.name),
          "Take back “{written(letter)}”, bagged for {person.short_name()}",
        )
      )
      :house(person) => keepers.push(person)
    }
  }

  tab = open_with(moves)
  expect names_in(tab, ".rack") == slots
  for station in Station.all {
    expect names_in(tab, "#bag-{station.name}")
      == tags.filter(tag => tag.0 == station.name).map(tag => tag.1)
    look_at(tab, station)
    for person in residents(station) {
      expect tab.count(css("#house-{person.name} .kept-letter"))
        == keepers.count(it => it == person)
    }
  }
}

// What the buttons in a list are called.
fn names_in(tab: BrowserTab, selector: Str) -> List<Text> {
  count = tab.count(css("{selector} li button"))
  List.filled_by(count, at => tab.name_of(css("{selector} li:nth-child({at + 1}) button")))
}
