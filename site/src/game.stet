// The week that's being played, which the browser keeps between visits.
import json { Json }
import storage
import ./rules/moves { Move, replay }
import ./rules/notes { notes_so_far }
import ./rules/people { Person }
import ./rules/report { report_on }
import ./rules/stories { Story }

data Progress { moves: List<Move> = [], earlier_stories: List<Story> = [] }
Progress is Json

live progress = storage.slot("progress", Progress {})

pub live week = replay(@progress.value.moves)
pub live notebook = notes_so_far(@week)

pub fn play(move: Move) { @progress.change(saved => saved.moves.push(move)) }

// The stories that have been begun, in this week or an earlier one.
pub live stories_found = @progress.value.stories()

fn Progress.stories(self) -> List<Story> {
  this_week = report_on(replay(@moves)).stories
  Story.all.filter(story => this_week.has(story) or @earlier_stories.has(story))
}

pub fn start_new_week() {
  @progress.change(saved => saved = Progress { moves: [], earlier_stories: saved.stories() })
}

// What the player has written on people's cards. It's kept from one week to the next.
live jottings = storage.slot("jottings", Map<Person, Text>())

pub fn jotting_on(person: Person) -> Text { @jottings.value.get(person) else "" }

pub fn jot(person: Person, words: Str) { @jottings.change(saved => saved[person] = words) }

live instructed = storage.slot("instructed", false)

pub live has_read_instructions = @instructed.value

pub fn mark_instructions_read() { @instructed.set(true) }
