// The clerk's moves. A week is saved as a list of them, so no saved text can break its rules.
import json { Json }
import ./letters { Letter }
import ./people { Person }
import ./week { Week }

pub type Move = bag(Letter, Person) | take_back(Letter) | fling
pub Move is Json

pub fn replay(moves: [Move]) -> Week {
  var week = Week()
  for move in moves {
    match move {
      :bag(letter, person) => week.bag(letter, person)
      :take_back(letter) => week.take_back(letter)
      :fling => week.fling()
    }
  }

  week
}
