import ./addresses { address }
import ./letters { Letter }

fn verdicts(letter: Letter, person: Person, leg: Leg) -> List<Verdict> {
  address(letter).map(line => verdict(line, person, letter.season, leg))
}

// Either one person is known to fit every line, or everybody else has been ruled out.
fn can_be_worked_out(letter: Letter, leg: Leg) -> Bool {
  verdicts(letter, letter.intended, leg).all(it => it == :fits)
    or Person.all.count(person => not verdicts(letter, person, leg).has(:ruled_out)) == 1
}

test "only the first letter to the tall Miss Ward calls for a guess" {
  expect Letter.all.filter(letter => not can_be_worked_out(letter, letter.leg)) == [:umbrella]
}

test "which Miss Ward is tall is known once the train has passed Wendmouth" {
  expect verdicts(:umbrella, :constance, 2) == [:unknown, :fits, :fits]
  expect verdicts(:umbrella, :constance, 3) == [:fits, :fits, :fits]
  expect verdicts(:umbrella, :dora, 2) == [:unknown, :fits, :ruled_out]
}
