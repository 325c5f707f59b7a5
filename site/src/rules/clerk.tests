// A clerk for the other tests to employ.
import ./letters { Letter }
import ./moves { Move, replay }
import ./people { Person }
import ./week { Week }

// Works the first few legs, and sends every letter to the right person but for the `mistakes`.
pub fn moves_for(legs: Int, mistakes: [(Letter, Person)] = []) -> List<Move> {
  var moves = List<Move>()
  for _ in 0..legs {
    week = replay(moves)
    for letter in week.letters_in(:rack) {
      mistake = mistakes.first_where(((it, person)) => it == letter and week.can_bag(it, person))
      moves.push(:bag(letter, mistake?.1 else letter.intended))
    }

    moves.push(:fling)
  }

  moves
}

pub fn week_after(legs: Int, mistakes: [(Letter, Person)] = []) -> Week {
  replay(moves_for(legs, mistakes))
}
