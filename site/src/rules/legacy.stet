// What an October leaves to the Christmas that follows it.
import ./letters { Letter }
import ./people { Person }
import ./report { report_on }
import ./week { Week }

// The letter that October's ending gives the clerk to deliver.
pub table Errand | letter: Letter {
  licence        | :licence
  dead_letter    | :dead_letter
  leap_year      | :leap_year
}

// An errand's letter comes on Monday's first run, and concerns only its owner.
claim every errand: Errand {
  errand.letter.season == :christmas and errand.letter.leg == 0 and every person: Person {
    errand.letter.subject.concerns(person) == (person == errand.letter.intended)
  }
}

// `returners` are those who sent the proposal back.
pub data Legacy { errand: Errand, returners: List<Person> }

pub fn legacy_of(october: Week) -> Legacy {
  errand: Errand = match report_on(october).ending {
    :engaged => :licence
    :proposal_astray => :dead_letter
    :still_meaning_to => :leap_year
  }

  Legacy { errand, returners: october.returners(:proposal) }
}

// Whether this letter is in the post at Christmas.
pub fn Legacy.brings(self, letter: Letter) -> Bool {
  if letter is :licence | :dead_letter | :leap_year { return letter == @errand.letter }
  letter.season == :christmas
}
