// What the clerk does: each makes a move, and turns the clerk's attention to whatever comes next.
import widgets/dialog
import widgets/toasts
import ./attention
import ./game
import ./rules/letters { Letter }
import ./rules/moves { replay }
import ./rules/people { Person }
import ./rules/timetable { Season, last_leg, next_call }
import ./rules/week { Week }

// This is as long as the animation in views/window.css.
const flight_time = 1100ms

pub var is_flinging = false

// The pouch belongs to one leg, so it closes by itself if another tab moves the week on.
var pouch_leg: Int? = none
pub live is_pouch_open = @pouch_leg == game.week.leg

pub fn bag(letter: Letter, person: Person) {
  game.bag(letter, person)
  attention.clear()
  call = next_call(game.week.leg, person.station)
  if call != :next {
    toasts.show("It's in the {person.station.label} bag, which {call.label}.")
  }
}

pub fn take_back(letter: Letter) {
  game.take_back(letter)
  attention.pick_up(letter)
}

pub action fling() {
  skip if running

  seen = game.moves
  if not await is_ready_to_fling(replay(seen)) { return }
  attention.clear()
  Window.scroll_into_view("window")
  @is_flinging = true
  await sleep(flight_time)
  @is_flinging = false
  if game.fling(seen) {
    @pouch_leg = game.week.leg
  } else {
    toasts.show("Another tab has changed the week, so this one flung nothing.")
    Window.focus("work")
  }

  attention.clear()
}

// The question mustn't depend on whose the letters are, or it would give their addresses away.
fn is_ready_to_fling(week: Week) -> Bool {
  unsorted = week.letters_in(:rack).size
  if unsorted == 0 { return true }
  await dialog.confirm(
    "Leave {unsorted.with_noun("letter", "letters")} unsorted?",
    detail: if week.leg == last_leg {
      "This is the last bag of the week. What's left in the rack will never be delivered."
    } else {
      "The train passes only once a day, and Friday's run is the last."
    },
    accept: "Fling anyway",
    decline: "Keep sorting",
  )
}

pub fn close_pouch() {
  @pouch_leg = none
  return_to_work()
}

// In a small window the guard is above the work, so the focus alone would leave him out of sight.
fn return_to_work() {
  Window.focus("work")
  if not game.week.is_over() { Window.scroll_into_view("guard") }
}

pub fn go_on_to_christmas() {
  if not game.go_on_to_christmas(game.moves) { say_week_was_kept() }
  turn_to_current_week()
}

fn say_week_was_kept() {
  toasts.show("Another tab has changed the week, so it has been kept.")
}

// That's the week that has just begun, or else the one that another tab has changed.
fn turn_to_current_week() {
  attention.clear()
  return_to_work()
}

pub action ask_to_begin_again(restart: Restart) {
  skip if running

  seen = game.moves
  (question, loss) = warning(restart)
  if await dialog.confirm(question, detail: loss, accept: "Start again", is_destructive: true) {
    if not game.start_again(seen, restart.season) { say_week_was_kept() }
    turn_to_current_week()
  }
}

// Each way to start again, and the week whose first morning it goes back to.
pub table Restart  | season: Season {
  this_october     | :october
  finished_october | :october
  christmas        | :christmas
  both_weeks       | :october
}

// What the clerk is asked first.
table warning(restart: Restart) -> (Literal, Literal) {
  :this_october     => ("Go back to Monday morning?", "This week's sorting and postcards will be lost. Your pencilled notes are kept.")
  :finished_october => ("Work the week again?", "This week's sorting and postcards will be lost, with the Christmas that they would have led to. Your pencilled notes and the stories that you've found are kept.")
  :christmas        => ("Start Christmas again?", "Christmas's sorting and postcards will be lost. October stays as it was, and your pencilled notes and the stories that you've found are kept.")
  :both_weeks       => ("Go back to a fresh October?", "The sorting and postcards of both weeks will be lost, and so will all that October has led to. Your pencilled notes and the stories that you've found are kept.")
}
