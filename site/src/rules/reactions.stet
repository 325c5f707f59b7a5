// What someone does with the letter that comes through their door.
import ./letters { Letter }
import ./people { Person }

pub type Reaction = answers | passes_to(Person) | returns

pub fn reaction(letter: Letter, reader: Person) -> Reaction {
  // People answer the letters that could concern them, and no others.
  claim (result is :answers) == letter.subject.concerns(reader)
  claim (result is :returns) == not letter.subject.is_familiar_to(reader)

  // Nobody gives away a letter that was meant for them, and no letter is passed round for ever.
  claim if reader == letter.intended { result is :answers }
  claim if result is :passes_to(other) { letter.subject.concerns(other) }

  if letter.subject.concerns(reader) { return :answers }
  if letter.subject.is_familiar_to(reader) { return :passes_to(nearest_concerned(letter, reader)) }
  :returns
}

// Whoever passes a letter on goes by its contents, so they too may pick the wrong person.
fn nearest_concerned(letter: Letter, reader: Person) -> Person {
  var nearest = letter.intended
  for person in Person.all {
    if letter.subject.concerns(person) and distance(reader, person) < distance(reader, nearest) {
      nearest = person
    }
  }

  nearest
}

// The next village is further off than any house in one's own.
const plots_between_stations = 100

fn distance(a: Person, b: Person) -> Int {
  ((Int(a.station) - Int(b.station)) * plots_between_stations + a.plot - b.plot).abs()
}
