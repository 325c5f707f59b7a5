import ./clerk { christmas_moves, moves_for }
import ./moves { replay }
import ./threads { thread_of }

test "a retelling is the thread of a week in which the letter went straight to its stranger" {
  story = each(Story.all)
  mistakes = [(story.letter, story.stranger)]
  moves = match story.letter.season {
    :october => moves_for(15, mistakes)
    :christmas => christmas_moves(moves_for(15), 15, mistakes)
  }

  expect thread_of(replay(moves), story.letter) == retelling(story)
}
