// How a line of an address compares with a person, going only by what the clerk knows so far.
import ../words/sightings { sightings }
import ./addresses { Line }
import ./clues { Clue }
import ./notes { is_noted }
import ./people { Person }
import ./timetable { Leg, Season }

pub table Verdict | label: Str {
  fits            | "fits"
  unknown         | "not known"
  ruled_out       | "doesn't fit"
}

pub fn verdict(line: Line, person: Person, season: Season, leg: Leg) -> Verdict {
  // The clerk may be left in doubt, but is never told what isn't so.
  claim if result == :fits { line.describes(person) }
  claim if result == :ruled_out { not line.describes(person) }

  // Only marks, family and godchildren can be in doubt, and only until they've been noted. Before
  // then, they neither let anyone fit nor rule anyone out.
  claim if result == :unknown {
    any clue in line.clues { is_unnoted(clue, person, season, leg) }
  }

  claim if result == :fits {
    every clue in line.clues { not is_unnoted(clue, person, season, leg) }
  }

  claim if result == :ruled_out {
    any clue in line.clues {
      not clue.is_true_of(person) and not is_unnoted(clue, person, season, leg)
    }
  }

  if line.clues.any(clue => is_known(clue, person, season, leg) and not clue.is_true_of(person)) {
    return :ruled_out
  }

  if line.clues.all(clue => is_known(clue, person, season, leg)) { :fits } else { :unknown }
}

spec fn is_unnoted(clue: Clue, person: Person, season: Season, leg: Leg) -> Bool {
  sought = if clue is :lacks(mark) { Clue.mark(mark) } else { clue }
  sought is :mark(_) | :family_in(_) | :godchild_in(_) and every seen in sightings {
    is_to_come = (season == :october and seen.season == :christmas)
      or (seen.season == season and seen.leg > leg)
    is_to_come or seen.person != person or seen.fact != :clue(sought)
  }
}

fn is_known(clue: Clue, person: Person, season: Season, leg: Leg) -> Bool {
  match clue {
    // These are in the directory, or can be seen from the window.
    :surname(_) | :title(_) | :man | :woman | :widow | :trade(_) => true
    :village(_) | :near(_) | :door(_) => true
    :mark(mark) | :lacks(mark) => is_noted(season, leg, person, :clue(:mark(mark)))
    :family_in(_) | :godchild_in(_) => is_noted(season, leg, person, :clue(clue))
  }
}
