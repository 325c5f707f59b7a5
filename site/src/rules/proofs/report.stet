// Why counting a week's deliveries gives the same tally as counting the letters in its houses.
part of report

proof fn owners_add_up(week: Week) {
  claim count_of(week, :as_addressed) + count_of(week, :passed_on)
    == Letter.all.count(letter => is_with_owner(week, letter))

  count_by_letter(
    week.deliveries,
    it => it.answerer() == some(it.letter.intended),
    letter => is_with_owner(week, letter),
    Letter.all.size,
  )
}

proof fn strangers_add_up(week: Week) {
  claim week.deliveries.filter_map(story_begun_by).size
    == Letter.all.count(letter => is_with_stranger(week, letter))

  count_by_letter(
    week.deliveries,
    it => story_begun_by(it) is not none,
    letter => is_with_stranger(week, letter),
    Letter.all.size,
  )
  one_story_each(week.deliveries)
}

proof fn one_story_each(deliveries: [Delivery]) {
  claim deliveries.filter_map(story_begun_by).size
    == deliveries.count(it => story_begun_by(it) is not none)
}

proof fn stories_match_houses(week: Week) {
  claim every story: Story {
    week.deliveries.filter_map(story_begun_by).has(story)
      == (week.places.get(story.letter) == some(Place.house(story.stranger)))
  }
}

proof fn whole_week_adds_up(week: Week) {
  require week.is_over()
  claim Letter.all.count(letter => is_with_owner(week, letter))
      + Letter.all.count(letter => is_with_stranger(week, letter))
      + Letter.all.count(letter => week.is_in_van(letter))
    == letter_count(week)

  posted_are_counted_once(week, Letter.all)
  if week.places.has(:proposal) {
    count_same(Letter.all, letter => week.places.has(letter), letter => letter != :weather)
  } else {
    count_same(Letter.all, letter => week.places.has(letter), letter => letter != :proposal)
  }
}

proof fn posted_are_counted_once(week: Week, letters: [Letter]) {
  claim letters.count(letter => is_with_owner(week, letter))
      + letters.count(letter => is_with_stranger(week, letter))
      + letters.count(letter => week.is_in_van(letter))
    == letters.count(letter => week.places.has(letter))
}

// If each chosen letter has one counted delivery and the others have none, there are as many of
// those deliveries as letters. This is shown for the first `end` letters, by induction.
proof fn count_by_letter(
  deliveries: [Delivery],
  is_counted: fn(Delivery) -> Bool,
  is_chosen: fn(Letter) -> Bool,
  end: Int,
) {
  require 0 <= end <= Letter.all.size
  require every letter: Letter {
    deliveries.count(it => it.letter == letter and is_counted(it)) == Int(is_chosen(letter))
  }

  claim deliveries.count(it => Int(it.letter) < end and is_counted(it))
    == Letter.all[..end].count(is_chosen)

  if end > 0 {
    count_by_letter(deliveries, is_counted, is_chosen, end - 1)
    prove deliveries.count(it => Int(it.letter) < end and is_counted(it))
      == deliveries.count(it => Int(it.letter) < end - 1 and is_counted(it))
        + deliveries.count(it => it.letter == Letter.all[end - 1] and is_counted(it))
  }
}
