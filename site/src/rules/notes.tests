import ./clerk { week_after }
import ./people { Mark, has_mark }
import ./stories { Story }

fn about(week: Week, person: Person) -> List<Text> {
  notes_so_far(week).filter(note => note.person == person).map(note => note.words)
}

test "the notes grow with each station and each delivery" {
  expect about(week_after(0), :pike).is_empty()
  expect about(week_after(1), :pike) == [
    "Asks every train for news of her boy at Portsmouth.",
    "Answers to “The widow near the mill, Nether Sallow”.",
  ]
  expect about(week_after(1, [(:room, :finch)]), :finch)
    == ["Is not “The widow near the mill, Nether Sallow”."]
}

test "every story has been hinted at by the time that its letter comes aboard" {
  story = each(Story.all)
  expect is_noted(
    story.letter.season,
    story.letter.leg,
    story.stranger,
    :affair(story.letter.subject),
  )
}

test "Miss Edith answers the umbrella letter, and is noted as not being the tall Miss Ward" {
  expect about(week_after(3, [(:umbrella, :edith)]), :edith).last()
    == "Is not “To the Tall Miss Ward, Wendmouth”."
}

test "a letter that's passed on teaches nothing about the house where it ends up" {
  week = week_after(3, [(:umbrella, :bellini)])
  expect about(week, :bellini) == ["Is not “To the Tall Miss Ward, Wendmouth”."]
  expect about(week, :constance) == ["Has to duck under the station lamp."]
}

test "the notes are in the order that they were made, and none is from later in the week" {
  week = week_after(each(0, 7, 15))
  legs = notes_so_far(week).map(note => note.leg)
  expect legs == legs.sorted() and legs.last() == week.leg
}

test "whatever a stranger would remember of someone is in the notes by the end of the year" {
  mark = each(Mark.all)
  is_wintry = mark is :skates | :cornet | :father_christmas
  for person in Person.all {
    expect is_noted(:october, 15, person, :clue(:mark(mark)))
      == (has_mark(person, mark) and not is_wintry)
    expect is_noted(:christmas, 15, person, :clue(:mark(mark))) == has_mark(person, mark)
  }
}
