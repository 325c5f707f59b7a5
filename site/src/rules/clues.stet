// What an address can say about a person, and whether it's true of them.
import ./people { Door, Mark, Person, Title, Trade, has_family_in, has_godchild_in, has_mark }
import ./valley { Landmark, Postmark, Station }

pub type Clue =
  | surname(Literal)
  | title(Title)
  | man
  | woman
  | widow
  | trade(Trade)
  | village(Station)
  | near(Landmark)
  | door(Door)
  | mark(Mark)
  | lacks(Mark)
  // An address such as "Mother" says that its recipient has family where it was postmarked.
  | family_in(Postmark)
  | godchild_in(Postmark)

pub fn Clue.is_true_of(self, person: Person) -> Bool {
  match self {
    :surname(surname) => person.surname == surname
    :title(title) => person.title == title
    :man => not person.is_woman()
    :woman => person.is_woman()
    :widow => person.is_widow()
    :trade(trade) => person.trade == trade
    :village(station) => person.station == station
    :near(landmark) => person.landmark() == landmark
    :door(door) => person.door == door
    :mark(mark) => has_mark(person, mark)
    :lacks(mark) => not has_mark(person, mark)
    :family_in(town) => has_family_in(person, town)
    :godchild_in(town) => has_godchild_in(person, town)
  }
}

expect Clue.near(:mill).is_true_of(:pike)
expect not Clue.near(:mill).is_true_of(:dora)
expect Clue.woman.is_true_of(:crake)
expect not Clue.widow.is_true_of(:bunce)
expect not Clue.lacks(:whistles).is_true_of(:josiah)
