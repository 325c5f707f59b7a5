// A letter that has been put through a door, and what became of it.
import ./letters { Letter }
import ./people { Person }
import ./reactions { reaction }
import ./timetable { Leg }

pub data Delivery { letter: Letter, reader: Person, leg: Leg }

// Who keeps the letter and answers it. That's nobody if it's sent back to the van.
pub fn Delivery.answerer(self) -> Person? {
  claim if result is some(person) { @letter.subject.concerns(person) }
  claim (result == some(@reader)) == @letter.subject.concerns(@reader)
  claim (result is none) == not @letter.subject.is_familiar_to(@reader)

  match reaction(@letter, @reader) {
    :answers => @reader
    :passes_to(other) => other
    :returns => none
  }
}

pub type Outcome = as_addressed | passed_on | stranger_answered | returned

pub fn Delivery.outcome(self) -> Outcome {
  claim (result == :as_addressed) == (@reader == @letter.intended)
  claim (result == :returned) == (@answerer() is none)
  claim (result == :stranger_answered)
    == (@answerer() is some(person) and person != @letter.intended)

  answerer = @answerer() else return :returned
  if answerer != @letter.intended { return :stranger_answered }
  if answerer == @reader { :as_addressed } else { :passed_on }
}
