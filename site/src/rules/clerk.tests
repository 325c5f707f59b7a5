// A clerk for the other tests to employ.
import ./legacy { Errand }
import ./letters { Letter }
import ./moves { Move, replay }
import ./people { Person }
import ./stories { Story, stories_of }
import ./timetable { Season }
import ./week { Week }

// Works the first few legs, and sends every letter to the right person but for the `mistakes`.
pub fn moves_for(legs: Int, mistakes: [(Letter, Person)] = []) -> List<Move> {
  work_on([], legs, mistakes)
}

// The same at Christmas, after the moves of a whole October.
pub fn christmas_moves(
  october: List<Move>,
  legs: Int,
  mistakes: [(Letter, Person)] = [],
) -> List<Move> {
  work_on(october + [Move.on_to_christmas], legs, mistakes)
}

// An October that leaves this errand. If it's the dead letter, Mrs. Sprat has returned it.
pub table october_for(errand: Errand) -> List<Move> {
  :licence     => moves_for(15, [(:umbrella, :edith)])
  :dead_letter => moves_for(15, [(:umbrella, :edith), (:proposal, :sprat)])
  :leap_year   => moves_for(15)
}

// The mistakes that begin all of a week's stories.
pub fn every_mistake(season: Season) -> List<(Letter, Person)> {
  stories_of(season).map(story => (story.letter, story.stranger))
}

// The fullest Christmas, with all twenty of its letters in the rack before the last bag.
pub fn unsorted_christmas() -> List<Move> {
  christmas_moves(moves_for(15, every_mistake(:october)), 0) + List.filled(14, Move.fling)
}

fn work_on(take earlier: List<Move>, legs: Int, mistakes: [(Letter, Person)]) -> List<Move> {
  var moves = earlier
  for _ in 0..legs {
    week = replay(moves)
    for letter in week.letters_in(:rack) {
      mistake = mistakes.first_where(((it, person)) => it == letter and week.can_bag(it, person))
      moves.push(:bag(letter, mistake?.1 else letter.intended))
    }

    moves.push(:fling)
  }

  moves
}

pub fn week_after(legs: Int, mistakes: [(Letter, Person)] = []) -> Week {
  replay(moves_for(legs, mistakes))
}

// The same moves, but for leaving these letters in the rack.
pub fn keeping(letters: [Letter], moves: [Move]) -> List<Move> {
  moves.filter(move => not (move is :bag(letter, _) and letters.has(letter)))
}

// The same moves, stopped while the last bag is still aboard.
pub fn before_last_fling(moves: [Move]) -> List<Move> {
  expect moves.last() == :fling
  moves[..moves.size - 1]
}

// What a careless clerk does with one letter. A confidant is a stranger who'd answer it, whom a
// guess would seldom find.
pub type Whim = owner | confidant | guess(Person) | leave | take_back

// Works the first few legs, and follows the next whim for each letter that's still in the van.
pub fn careless_moves(legs: Int, whims: [Whim], take after: List<Move> = []) -> List<Move> {
  var moves = after, turn = 0
  for _ in 0..legs {
    week = replay(moves)
    for letter in Letter.all.filter(it => week.is_in_van(it)) {
      story = Story.all.first_where(it => it.letter == letter)
      match whims[turn % whims.size] {
        :owner => moves.push(:bag(letter, letter.intended))
        :confidant => moves.push(:bag(letter, story?.stranger else letter.intended))
        :guess(person) => moves.push(:bag(letter, person))
        :leave => {}
        :take_back => moves.push(:take_back(letter))
      }

      turn += 1
    }

    moves.push(:fling)
  }

  moves
}
