import ./clerk { moves_for, week_after }
import ./moves { Move, replay }

fn standing_with(story_count: Int) -> Standing {
  mistakes = Story.all[..story_count].map(story => (story.letter, story.stranger))
  report_on(week_after(15, mistakes)).standing()
}

test "the clerk's standing goes by how many stories were begun" {
  expect [0, 2, 3, 9, 10].map(standing_with)
    == [:model, :haphazard, :meddler, :meddler, :providence]
}

test "a clerk who sorts nothing is left with all 21 letters" {
  report = report_on(replay(List.filled(15, Move.fling)))
  expect report.undelivered == 21 and report.standing() == :hoarder
}

// Every letter goes to its owner, but for the first few, which are never taken from the rack.
fn standing_after_keeping(kept: Int) -> Standing {
  moves = moves_for(15).filter(move => not (move is :bag(letter, _) and Int(letter) < kept))
  report_on(replay(moves)).standing()
}

test "it takes six letters left in the van to be called a hoarder" {
  expect [0, 1, 5, 6].map(standing_after_keeping) == [:model, :haphazard, :haphazard, :hoarder]
}

test "a letter that had to be passed on spoils a clean record, but one that came back doesn't" {
  expect report_on(week_after(15, [(:socks, :loam)])).standing() == :haphazard
  expect report_on(week_after(15, [(:room, :josiah)])).standing() == :model
}
