// The game that's being played, which the browser keeps between visits.
import json { Json }
import storage
import ./rules/kept { stories_found_by }
import ./rules/letters { Letter }
import ./rules/moves { Move, rewind, year_after }
import ./rules/notes { notes_so_far }
import ./rules/people { Person }
import ./rules/stories { Story }
import ./rules/timetable { Season }

data Progress { moves: List<Move> = [], earlier_stories: List<Story> = [] }
Progress is Json

live progress = storage.slot("progress", Progress {})

pub live moves = @progress.value.moves
pub live year = year_after(@moves)
pub live week = @year.week
pub live notebook = @year.weeks().flat_map(notes_so_far)

pub fn bag(letter: Letter, person: Person) {
  @progress.change(saved => saved.moves.push(:bag(letter, person)))
}

pub fn take_back(letter: Letter) {
  @progress.change(saved => saved.moves.push(:take_back(letter)))
}

// A fling, going on and a fresh start can't be undone, so each takes the moves that the clerk had
// seen on deciding. It does nothing, and returns false, if another tab has changed them since.
pub fn fling(seen: [Move]) -> Bool { follow_with(seen, :fling) }

pub fn go_on_to_christmas(seen: [Move]) -> Bool { follow_with(seen, :on_to_christmas) }

fn follow_with(seen: [Move], move: Move) -> Bool {
  @progress.change(saved => {
    if saved.moves != seen { return false }
    saved.moves.push(move)
    true
  })
}

pub fn start_again(seen: [Move], season: Season) -> Bool {
  @progress.change(saved => {
    if saved.moves != seen { return false }
    saved.start_again(season)
    true
  })
}

// The stories that have been begun, in this week or an earlier one.
pub live stories_found = @progress.value.stories()

fn Progress.stories(self) -> List<Story> { stories_found_by(year_after(@moves), @earlier_stories) }

fn Progress.start_again(edit self, season: Season) {
  // No story that has been found is lost.
  claim every story in old @stories() { @stories().has(story) }

  self = Progress { moves: rewind(@moves, season), earlier_stories: @stories() }
}

// What the player has written on people's cards. It's kept from one week to the next.
live jottings = storage.slot("jottings", Map<Person, Text>())

pub fn jotting_on(person: Person) -> Text { @jottings.value.get(person) else "" }

pub fn jot(person: Person, words: Str) { @jottings.change(saved => saved[person] = words) }

live instructed = storage.slot("instructed", false)

pub live has_read_instructions = @instructed.value

pub fn mark_instructions_read() { @instructed.set(true) }
