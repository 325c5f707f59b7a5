// What someone does with the letter that comes through their door.
import ./affairs { affairs_of }
import ./letters { Letter }
import ./people { Person }

pub type Reaction = answers | passes_to(Person) | returns

pub fn reaction(letter: Letter, reader: Person) -> Reaction {
  // People answer the letters that could concern them, and no others.
  claim (result is :answers) == affairs_of(reader).has(letter.subject)
  claim (result is :returns)
    == every own in affairs_of(reader) { own.topic != letter.subject.topic }

  // Nobody gives away a letter that was meant for them, and no letter is passed round for ever.
  claim if reader == letter.intended { result is :answers }
  claim if result is :passes_to(other) { letter.subject.concerns(other) }

  // A letter is never passed over the head of someone nearer that it could concern.
  claim if result is :passes_to(other) {
    every person: Person {
      not (letter.subject.concerns(person) and is_nearer(reader, person, other))
    }
  }

  if letter.subject.concerns(reader) { return :answers }
  if letter.subject.is_familiar_to(reader) { return :passes_to(nearest_concerned(letter, reader)) }
  :returns
}

// Nearness goes first by stations along the line, and then by doors along the reader's street.
spec fn is_nearer(reader: Person, near: Person, far: Person) -> Bool {
  stops_to_near = (Int(reader.station) - Int(near.station)).abs()
  stops_to_far = (Int(reader.station) - Int(far.station)).abs()
  stops_to_near < stops_to_far
    or (stops_to_near == 0
      and stops_to_far == 0
      and (reader.plot - near.plot).abs() < (reader.plot - far.plot).abs())
}

// Whoever passes a letter on goes by its contents, so they too may pick the wrong person.
fn nearest_concerned(letter: Letter, reader: Person) -> Person {
  var nearest = letter.intended
  for person in Person.all {
    if letter.subject.concerns(person) and distance(reader, person) < distance(reader, nearest) {
      nearest = person
    }
  }

  nearest
}

// The next village is further off than any house in one's own.
const plots_between_stations = 100

fn distance(a: Person, b: Person) -> Int {
  ((Int(a.station) - Int(b.station)) * plots_between_stations + a.plot - b.plot).abs()
}
