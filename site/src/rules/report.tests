import ./clerk { christmas_moves, every_mistake, keeping, moves_for, october_for, week_after }
import ./legacy { Errand }
import ./moves { Move, replay }

fn standing_with(story_count: Int) -> Standing {
  mistakes = Story.all[..story_count].map(story => (story.letter, story.stranger))
  report_on(week_after(15, mistakes)).standing()
}

test "the clerk's standing goes by how many stories were begun" {
  expect [0, 2, 3, 9, 10].map(standing_with)
    == [:model, :haphazard, :meddler, :meddler, :providence]
}

test "a clerk who sorts nothing is left with all 21 letters" {
  report = report_on(replay(List.filled(15, Move.fling)))
  expect report.undelivered == 21 and report.standing() == :hoarder
}

// Every letter goes to its owner, but for the first few, which are never taken from the rack.
fn standing_after_keeping(kept: Int) -> Standing {
  moves = moves_for(15).filter(move => not (move is :bag(letter, _) and Int(letter) < kept))
  report_on(replay(moves)).standing()
}

test "it takes six letters left in the van to be called a hoarder" {
  expect [0, 1, 5, 6].map(standing_after_keeping) == [:model, :haphazard, :haphazard, :hoarder]
}

test "a letter that had to be passed on spoils a clean record, but one that came back doesn't" {
  expect report_on(week_after(15, [(:socks, :loam)])).standing() == :haphazard
  expect report_on(week_after(15, [(:room, :josiah)])).standing() == :model
}

test "at Christmas, six stories make the clerk the valley's providence" {
  standings = [0, 2, 3, 5, 6, 8].map(count => {
    moves = christmas_moves(moves_for(15), 15, every_mistake(:christmas)[..count])
    report_on(replay(moves)).standing()
  })

  expect standings == [:model, :haphazard, :meddler, :meddler, :providence, :providence]
}

test "a clerk who sorts nothing at Christmas is left with its own letters, and none of October's" {
  flings = List.filled(15, Move.fling)
  counts = [flings, moves_for(15, every_mistake(:october))].map(
    october => report_on(replay(christmas_moves(october, 0) + flings)).undelivered
  )
  expect counts == [13, 20]
}

test "Christmas ends happily if Monday's letter is delivered, and sorrily if it's kept" {
  endings = Errand.all.map(errand => {
    moves = christmas_moves(october_for(errand), 15)
    [moves, keeping([errand.letter], moves)].map(it => report_on(replay(it)).ending)
  })

  expect endings == [
    [:married, :wedding_put_off],
    [:heard_at_last, :still_unheard],
    [:he_said_yes, :leap_year_lost],
  ]
}

test "the proposal can be passed on to her in Christmas's last bag" {
  kept = keeping([:dead_letter], christmas_moves(october_for(:dead_letter), 14))
  report = report_on(replay(kept + [:bag(:dead_letter, :edith), :fling]))
  expect (report.ending, report.as_addressed, report.passed_on) == (:heard_at_last, 12, 1)
}
