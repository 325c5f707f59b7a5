import ./clerk { christmas_moves, every_mistake, october_for, week_after }
import ./legacy { Errand }
import ./moves { replay }
import ./stories { stories_of }

test "the right recipient answers once, and that's the end of it" {
  thread = thread_of(week_after(2), :bone) else panic("the letter was delivered")
  expect thread.cards == [Postcard { writer: :resident(:mudd), words: "It was a cow.", leg: 2 }]
  expect not thread.has_more_to_come and thread.story() is none
}

test "Mr. Finch knows his own letter when he's sent it" {
  thread = thread_of(week_after(4, [(:umbrella, :finch)]), :umbrella) else panic("it was delivered")
  expect thread.cards[0].words.starts_with("This is from me.")
}

test "all eight of Christmas's stories fit in one week, and each has three or four cards" {
  stories = stories_of(:christmas)
  expect stories.size == 8 and Set.of(stories.map(story => story.letter)).size == 8
  mistakes = every_mistake(:christmas)
  october = october_for(each(Errand.all))
  told =
    threads(replay(christmas_moves(october, 15, mistakes))).filter(it => it.story() is not none)
  expect told.size == 8 and told.all(thread => 3 <= thread.cards.size <= 4)
}
