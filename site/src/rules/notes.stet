// What the clerk has found out about people, by looking, listening and making mistakes.
import ../words/sightings { sightings }
import ./addresses { matches, written }
import ./affairs { Affair }
import ./clues { Clue }
import ./deliveries { Delivery }
import ./people { Person }
import ./timetable { Leg, Season }
import ./week { Week }

pub type Fact = clue(Clue) | affair(Affair)

// Something that's seen from the van or heard from the guard, and known from `leg` onward.
pub data Sighting { season: Season, leg: Leg, person: Person, fact: Fact, words: Literal }

// The notes never mislead.
claim every sighting in sightings {
  match sighting.fact {
    :clue(clue) => clue.is_true_of(sighting.person)
    :affair(affair) => affair.concerns(sighting.person)
  }
}

// All of October's sightings still count at Christmas.
pub fn is_noted(season: Season, leg: Leg, person: Person, fact: Fact) -> Bool {
  sightings.any(seen => {
    is_made = if seen.season == season { seen.leg <= leg } else { seen.season == :october }
    is_made and seen.person == person and seen.fact == fact
  })
}

pub data Note { person: Person, words: Text, season: Season, leg: Int }

// The notes that this week has added, with the oldest first.
pub fn notes_so_far(week: Week) -> List<Note> {
  // There's a note for each delivery and each sighting so far, and there are no others.
  claim every delivery in week.deliveries { result.has(lesson_of(delivery)) }
  claim every sighting in sightings {
    if sighting.season == week.season() and sighting.leg <= week.leg {
      result.has(note_of(sighting))
    }
  }

  claim every note in result {
    (any delivery in week.deliveries { note == lesson_of(delivery) }) or any sighting in sightings {
      sighting.season == week.season() and sighting.leg <= week.leg and note == note_of(sighting)
    }
  }

  seen = sightings.filter(it => it.season == week.season() and it.leg <= week.leg).map(note_of)
  (seen + week.deliveries.map(lesson_of)).sorted_by(note => note.leg)
}

fn note_of(sighting: Sighting) -> Note {
  Note {
    person: sighting.person,
    words: sighting.words,
    season: sighting.season,
    leg: sighting.leg,
  }
}

fn lesson_of(delivery: Delivery) -> Note {
  // A note says that someone answers to an address just when they match all of it, whoever may
  // have answered the letter.
  claim result.person == delivery.reader and result.leg == delivery.leg + 1
  claim result.words
    == if matches(delivery.letter, delivery.reader) {
      "Answers to “{written(delivery.letter)}”."
    } else {
      "Is not “{written(delivery.letter)}”."
    }

  verb = if delivery.reader == delivery.letter.intended { "Answers to" } else { "Is not" }
  Note {
    person: delivery.reader,
    words: "{verb} “{written(delivery.letter)}”.",
    season: delivery.letter.season,
    leg: delivery.leg + 1,
  }
}
