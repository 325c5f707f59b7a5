import ./clerk { week_after }
import ./stories { Story }

fn about(week: Week, person: Person) -> List<Text> {
  notes_so_far(week).filter(note => note.person == person).map(note => note.words)
}

test "the notes grow with each station and each delivery" {
  expect about(week_after(0), :pike).is_empty()
  expect about(week_after(1), :pike) == [
    "Asks every train for news of her boy at Portsmouth.",
    "Answers to “The widow near the mill, Nether Sallow”.",
  ]
  expect about(week_after(1, [(:room, :finch)]), :finch)
    == ["Is not “The widow near the mill, Nether Sallow”."]
}

test "every story has been hinted at by the time that its letter comes aboard" {
  story = each(Story.all)
  expect is_noted(story.letter.leg, story.stranger, :affair(story.letter.subject))
}
