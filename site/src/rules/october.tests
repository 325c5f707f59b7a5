// An October is saved as its moves, so a change to any rule would rewrite weeks that have been
// played. These digests were taken before there was a Christmas, and should never change.
import codec
import random
import sha256
import ./clerk { Whim, careless_moves }
import ./letters { Letter }
import ./moves { replay }
import ./people { Person }
import ./reactions { reaction }
import ./report { report_on }
import ./threads { threads }
import ./week { Week }

fn digest(text: Str) -> Text { codec.hex(sha256.sha256(text)).first_bytes(16) }

test "everybody does with each of October's letters what they always did" {
  var record = ""
  for letter in Letter.all[..22] {
    for reader in Person.all {
      record.add(match reaction(letter, reader) {
        :answers => "answers "
        :passes_to(other) => "{other.name} "
        :returns => "returns "
      })
    }
  }

  expect digest(record) == "92ecc66ece855181"
}

fn record_of(week: Week) -> Text {
  var record = ""
  for it in week.deliveries { record.add("{it.letter.name} {it.reader.name} {it.leg}\n") }
  for thread in threads(week) {
    record.add("{thread.letter.name} {thread.is_too_late}\n")
    for card in thread.cards {
      record.add("{card.resident(thread.letter)?.name else "sender"} {card.leg} {card.words}\n")
    }
  }

  report = report_on(week)
  record.add("{report.as_addressed} {report.passed_on} {report.stories.size} {report.undelivered}")
  "{record} {report.ending.name} {report.standing().name}\n"
}

test "two hundred careless Octobers have the deliveries, cards, tally and ending that they had" {
  var rng = random.new(1908), record = ""
  for _ in 0..200 {
    var whims = List<Whim>()
    for _ in 0..=rng.below(12) {
      guess = Whim.guess(Person.all[rng.below(Person.all.size)])
      choices: List<Whim> = [:owner, :confidant, :leave, :take_back, guess, guess]
      whims.push(choices[rng.below(choices.size)])
    }

    record.add(record_of(replay(careless_moves(15, whims))))
  }

  expect ["engaged", "proposal_astray", "still_meaning_to"].all(ending => record.contains(ending))

  // One card has been reworded since, when Percy became Miss Edith's godson.
  as_first_written = record.replace("Bring your godmother.", "Bring your aunt.")
  expect digest(as_first_written) == "ab607281ff2f2559"
}
