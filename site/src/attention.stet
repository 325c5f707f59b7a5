// What the clerk is holding and looking at. None of this is saved.
import ./game
import ./rules/letters { Letter }
import ./rules/people { Person }
import ./rules/valley { Station }

var picked_letter: Letter? = none
var picked_village: Station? = none
pub var person: Person? = none

pub live rack = game.week.letters_in(:rack)

// The letter on the desk still belongs to its slot. Unless another is picked, it's a new arrival.
pub live letter = @rack.first_where(it => it == @picked_letter)
  else @rack.first_where(it => it.leg == game.week.leg)
  else @rack.first()

pub live village = @picked_village else game.week.station()

pub fn pick_up(letter: Letter) { @picked_letter = letter }

pub fn look_at(station: Station) {
  @picked_village = station
  if @person?.station != station { @person = none }
}

pub fn consider(resident: Person) {
  @person = resident
  @picked_village = resident.station
  Window.focus("person-card")
}

// Turns back to the coming station, with nothing chosen.
pub fn clear() {
  @picked_letter = none
  @picked_village = none
  @person = none
}
