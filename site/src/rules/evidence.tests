import ./addresses { address }
import ./letters { Letter }

fn verdicts(letter: Letter, person: Person, leg: Leg) -> List<Verdict> {
  address(letter).map(line => verdict(line, person, letter.season, leg))
}

// Either one person is known to fit every line, or everybody else has been ruled out.
fn can_be_worked_out(letter: Letter, leg: Leg) -> Bool {
  verdicts(letter, letter.intended, leg).all(it => it == :fits)
    or Person.all.count(person => not verdicts(letter, person, leg).has(:ruled_out)) == 1
}

test "only the first letter to the tall Miss Ward calls for a guess" {
  expect Letter.all.filter(letter => not can_be_worked_out(letter, letter.leg)) == [:umbrella]
}

test "which Miss Ward is tall is known once the train has passed Wendmouth" {
  expect verdicts(:umbrella, :constance, 2) == [:unknown, :fits, :fits]
  expect verdicts(:umbrella, :constance, 3) == [:fits, :fits, :fits]
  expect verdicts(:umbrella, :dora, 2) == [:unknown, :fits, :ruled_out]
}

test "October's sightings count at Christmas" {
  expect verdicts(:apparition, :josiah, 11) == [:fits, :fits]
  expect verdicts(:apparition, :finch, 11) == [:fits, :ruled_out]

  // This was noted on October's Thursday, so it's known earlier in Christmas week than it was then.
  expect verdicts(:invitation, :blount, 8) == [:fits, :fits]
}

test "Christmas's own sightings count only once they've been made" {
  expect [2, 3].map(leg => verdicts(:pantomime, :bellini, leg)[0]) == [:unknown, :fits]
}
