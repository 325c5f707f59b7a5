import ./clerk { week_after }
import ./moves { Move, replay }

fn standing_with(story_count: Int) -> Standing {
  mistakes = Story.all[..story_count].map(story => (story.letter, story.stranger))
  report_on(week_after(15, mistakes)).standing()
}

test "the clerk's standing goes by how many stories were begun" {
  expect [0, 2, 3, 9, 10].map(standing_with)
    == [:model, :haphazard, :meddler, :meddler, :providence]
}

test "a clerk who sorts nothing is left with all 21 letters" {
  report = report_on(replay(List.filled(15, Move.fling)))
  expect report.undelivered == 21 and report.standing() == :hoarder
}
