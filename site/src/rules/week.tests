import ./clerk { week_after }
import ./moves { Move, replay }

test "a letter goes from its slot to a bag, and from there to a house" {
  var week = Week(none)
  expect week.letters_in(:rack) == [:room, :apology]
  week.bag(:room, :pike)
  expect week.letters_in(:rack) == [:apology]
  expect week.letters_in(:bag(:sallow)) == [:room]
  week.fling()
  expect week.letters_in(:bag(:sallow)).is_empty()
  expect week.letters_in(:house(:pike)) == [:room]
  expect week.letters_in(:rack) == [:apology, :bone]
}

test "a bag for a station that has been passed waits until the next day" {
  moves: List<Move> = [:fling, :bag(:room, :pike), :fling, :fling]
  expect replay(moves).letters_in(:bag(:sallow)) == [:room]
  expect replay(moves + [:fling]).letters_in(:house(:pike)) == [:room]
}

test "a returned letter goes back in the rack, and can't be sent to the same door again" {
  week = replay([:bag(:room, :josiah), :fling, :bag(:room, :josiah)])
  expect week.places.get(:room) == some(Place.slot)
  expect week.returners(:room) == [:josiah]
}

test "a letter can be taken out of a bag, but not out of a house" {
  expect replay([:bag(:room, :pike), :take_back(:room)]).places.get(:room) == some(Place.slot)
  late = replay([:bag(:room, :pike), :fling, :take_back(:room), :bag(:room, :loam)])
  expect late.letters_in(:house(:pike)) == [:room]
}

test "a faultless clerk carries only a letter about the weather" {
  expect week_after(14).letters_in(:rack) == [:weather]
}

test "Mr. Finch proposes once a stranger has answered any of his letters" {
  mistake = each(
    (Letter.umbrella, Person.edith),
    (Letter.overdue, Person.rudd),
    (Letter.regatta, Person.bellini),
  )
  expect week_after(14, [mistake]).letters_in(:rack) == [:proposal]
}

test "only a stranger's answer to one of his own letters encourages Mr. Finch" {
  week = week_after(14, [(:room, :loam), (:umbrella, :fell), (:overdue, :bellini)])
  expect week.letters_in(:rack) == [:weather]
}

fn everywhere(week: Week) -> List<Letter> {
  week.letters_in(:rack)
    + Station.all.flat_map(station => week.letters_in(:bag(station)))
    + Person.all.flat_map(person => week.letters_in(:house(person)))
}

test "a careless clerk loses no letter, and none is answered twice" (guesses: [Person; 40]) {
  var week = Week(none), turn = 0
  for _ in 0..leg_count + 1 {
    for letter in week.letters_in(:rack) {
      week.bag(letter, guesses[turn % guesses.size])
      turn += 1
    }

    week.fling()
  }

  expect everywhere(week).size == 21 and Set.of(everywhere(week)).size == 21
  for letter, place in week.places {
    answerers = week.deliveries.filter(it => it.letter == letter).filter_map(it => it.answerer())
    if place is :house(person) { expect answerers == [person] } else { expect answerers.is_empty() }
  }
}
