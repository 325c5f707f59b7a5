// The clerk's moves. A game is saved as a list of them, so no saved text can break its rules.
import json { Json }
import ./legacy { legacy_of }
import ./letters { Letter }
import ./people { Person }
import ./week { Week }

pub type Move = bag(Letter, Person) | take_back(Letter) | fling | on_to_christmas
pub Move is Json

// The week that's being worked, and at Christmas the October that led to it.
pub type Year { pub readonly week: Week, pub readonly october: Week? }
  claim if @october is some(october) {
    october.legacy is none and october.is_over() and @week.legacy == some(legacy_of(october))
  } else {
    @week.legacy is none
  }

fn Year.new() -> Year { Year { week: Week(none), october: none } }

fn Year.make(edit self, move: Move) {
  // Nothing that's done at Christmas changes October.
  claim if old @october is not none { identical(@october, old @october) }

  match move {
    :bag(letter, person) => @week.bag(letter, person)
    :take_back(letter) => @week.take_back(letter)
    :fling => @week.fling()
    :on_to_christmas => if @october is none and @week.is_over() {
      @october = replace(edit @week, Week(legacy_of(@week)))
    }
  }
}

pub fn year_after(moves: [Move]) -> Year {
  var year = Year()
  for move in moves { year.make(move) }
  year
}

pub fn replay(moves: [Move]) -> Week { year_after(moves).week }
