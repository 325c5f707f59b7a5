// The clerk's moves. A game is saved as a list of them, so no saved text can break its rules.
import json { Json }
import ./legacy { legacy_of, sequel_to }
import ./letters { Letter }
import ./people { Person }
import ./stories { Story }
import ./timetable { Season }
import ./week { Place, Week }

pub type Move = bag(Letter, Person) | take_back(Letter) | fling | on_to_christmas
pub Move is Json

// The week that's being worked, and at Christmas the October that led to it.
pub type Year { pub readonly week: Week, pub readonly october: Week? }
  claim if @october is some(october) {
    october.legacy is none and october.is_over() and @week.legacy == some(legacy_of(october))
  } else {
    @week.legacy is none
  }

fn Year.new() -> Year { Year { week: Week(none), october: none } }

fn Year.make(edit self, move: Move) {
  // Nothing that's done at Christmas changes October.
  claim if old @october is not none { identical(@october, old @october) }

  match move {
    :bag(letter, person) => @week.bag(letter, person)
    :take_back(letter) => @week.take_back(letter)
    :fling => @week.fling()
    :on_to_christmas => if @october is none and @week.is_over() {
      @october = replace(edit @week, Week(legacy_of(@week)))
    }
  }
}

// The weeks so far, in order.
pub fn Year.weeks(self) -> List<Week> {
  if @october is some(october) { [october, @week] } else { [@week] }
}

pub spec fn Year.has_begun(self, story: Story) -> Bool {
  @week.has_begun(story) or (@october is some(october) and october.has_begun(story))
}

pub fn year_after(moves: [Move]) -> Year {
  var year = Year()
  for move in moves { year.make(move) }
  year
}

pub fn replay(moves: [Move]) -> Week { year_after(moves).week }

// The moves that bring a game back to the first morning of one of its weeks.
pub fn rewind(moves: [Move], season: Season) -> List<Move> {
  var year = Year(), kept = List<Move>()
  for move in moves {
    if year.week.season() == season { break }
    year.make(move)
    kept.push(move)
  }

  kept
}

// Christmas follows the October that led to it, going by what's in October's houses and van.
pub proof fn follows_october(year: Year, october: Week, letter: Letter) {
  require year.october == some(october)
  claim year.week.places.has(letter)
    == (letter.leg <= year.week.leg and is_called_for(letter, october))

  // Whoever returned the proposal in October can't be sent it again, but its owner always can.
  claim every delivery in october.deliveries {
    if delivery.letter == :proposal and delivery.answerer() is none {
      not year.week.can_bag(:dead_letter, delivery.reader)
    }
  }

  claim year.week.legacy is some(left) and not left.proposal_returners.has(:constance)

  spec legacy = legacy_of(october)
  prove october.legacy is none and october.is_over()
  prove october.places.has(:weather) != october.places.has(:proposal)
  prove if october.places.get(:proposal) is some(:house(person)) { person == :constance }
  prove (legacy.errand == :leap_year) == october.places.has(:weather)

  // The week has what the legacy brings, and that's what October calls for.
  prove year.week.places.has(letter) == (letter.leg <= year.week.leg and legacy.brings(letter))
  prove legacy.brings(letter) == is_called_for(letter, october)
}

spec fn is_called_for(letter: Letter, october: Week) -> Bool {
  if sequel_to(letter) is some(story) { return october.has_begun(story) }

  match letter {
    :licence => october.places.get(:proposal) == some(Place.house(:constance))
    :dead_letter => october.is_in_van(:proposal)
    :leap_year => october.places.has(:weather)
    else => letter.season == :christmas
  }
}
