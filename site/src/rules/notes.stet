// What the clerk has found out about people, by looking, listening and making mistakes.
import ../words/sightings { sightings }
import ./addresses { written }
import ./affairs { Affair }
import ./clues { Clue }
import ./deliveries { Delivery }
import ./people { Person }
import ./timetable { Leg }
import ./week { Week }

pub type Fact = clue(Clue) | affair(Affair)

// Something that's seen from the van or heard from the guard, and known from `leg` onward.
pub data Sighting { leg: Leg, person: Person, fact: Fact, words: Literal }

// The notes never mislead.
claim every sighting in sightings {
  match sighting.fact {
    :clue(clue) => clue.is_true_of(sighting.person)
    :affair(affair) => affair.concerns(sighting.person)
  }
}

pub fn is_noted(leg: Leg, person: Person, fact: Fact) -> Bool {
  sightings.any(seen => seen.leg <= leg and seen.person == person and seen.fact == fact)
}

pub data Note { person: Person, words: Text, leg: Int }

// The oldest note comes first.
pub fn notes_so_far(week: Week) -> List<Note> {
  seen = sightings
    .filter(sighting => sighting.leg <= week.leg)
    .map(sighting => Note { person: sighting.person, words: sighting.words, leg: sighting.leg })
  (seen + week.deliveries.map(lesson_of)).sorted_by(note => note.leg)
}

fn lesson_of(delivery: Delivery) -> Note {
  verb = if delivery.reader == delivery.letter.intended { "Answers to" } else { "Is not" }
  Note {
    person: delivery.reader,
    words: "{verb} “{written(delivery.letter)}”.",
    leg: delivery.leg + 1,
  }
}
