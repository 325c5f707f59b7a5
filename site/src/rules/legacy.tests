import ./addresses { address }
import ./clerk { christmas_moves, keeping, moves_for, october_for }
import ./moves { Move, replay, year_after }
import ./stories { stories_of }
import ./timetable { day_on, days, station_on }

fn errands_in(week: Week) -> List<Letter> {
  week.letters_in(:rack).filter(letter => Errand.all.any(errand => errand.letter == letter))
}

test "Monday's letter goes by how October ended" {
  proposed = moves_for(15, [(:umbrella, :edith)])
  octobers = [
    moves_for(15),
    proposed,
    keeping([:proposal], proposed),
    keeping([:weather], moves_for(15)),
  ]
  expect octobers.map(october => errands_in(replay(christmas_moves(october, 0))))
    == [[:leap_year], [:licence], [:dead_letter], [:leap_year]]
}

test "there's no going on before October is over, or from Christmas" {
  early = year_after(moves_for(14) + [Move.on_to_christmas])
  expect early.october is none and early.week.leg == 14
  late = replay(christmas_moves(moves_for(15), 15) + [Move.on_to_christmas])
  expect late.season() == :christmas and late.is_over()
}

test "Christmas begins with nothing of October's in a house or in the van" {
  week = replay(christmas_moves(keeping([:hat], moves_for(15)), 0) + [:bag(:hat, :dora)])
  expect week.leg == 0 and week.deliveries.is_empty()
  expect week.places.all((letter, place) => letter.season == :christmas and place == :slot)
}

test "whoever returned the proposal in October can't be sent it at Christmas" {
  monday = christmas_moves(october_for(:dead_letter), 0)
  week = replay(monday)
  expect Person.all.filter(person => not week.can_bag(:dead_letter, person)) == [:sprat]
  expect replay(monday + [:bag(:dead_letter, :pike), :fling]).returners(:dead_letter)
    == [:sprat, :pike]
}

test "the licence isn't barred to somebody who returned one of October's letters" {
  week = replay(christmas_moves(moves_for(15, [(:umbrella, :finch), (:overdue, :rudd)]), 0))
  expect Person.all.all(person => week.can_bag(:licence, person))
}

// The letters that come whatever happened in October.
fn regulars() -> List<Letter> {
  weeks = Errand.all.map(errand => replay(christmas_moves(october_for(errand), 15)))
  Letter.all.filter(letter => weeks.all(week => week.places.has(letter)))
}

test "twelve letters come every Christmas, and at least one each day" {
  letters = regulars()
  expect letters.size == 12
  for day in days { expect letters.any(letter => day_on(letter.leg) == day) }
}

test "at least six of Christmas's twelve letters name no village, and come on a run to another" {
  expect 6 <= regulars().count(letter => {
    clues = address(letter).flat_map(line => line.clues)
    station_on(letter.leg) != letter.intended.station and not clues.any(clue => clue is :village(_))
  })
}

fn sequels_after(october: List<Move>) -> List<(Text, Person)> {
  week = replay(christmas_moves(october, 15))
  extra = Letter.all.filter(it => week.places.has(it) and it.leg > 0 and not regulars().has(it))
  extra.map(letter => (Text(sender(letter).name), letter.intended))
}

test "a friendship brings one more letter, from its sender to its stranger, and no other story does" {
  story = each(stories_of(:october))
  sequels = sequels_after(moves_for(15, [(story.letter, story.stranger)]))
  expect sequels
    == if story.kind == :friendship {
      [(Text(sender(story.letter).name), story.stranger)]
    } else {
      []
    }
}

test "a friendship brings its letter even if it began by passing on, or with October's last bag" {
  expect sequels_after(moves_for(15, [(:room, :blount)])) == [("Mr. Edwin Moss", :loam)]
  late = keeping([:runaway], moves_for(14)) + [:bag(:runaway, :rudd), :fling]
  expect sequels_after(late) == [("Percy", :rudd)]
}
