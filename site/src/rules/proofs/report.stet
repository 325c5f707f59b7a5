// Why counting a week's deliveries gives the same tally as counting the letters in its houses.
part of report

proof fn owners_add_up(week: Week) {
  claim count_of(week, :as_addressed) + count_of(week, :passed_on)
    == Letter.all.count(letter => is_with_owner(week, letter))

  count_by_letter(
    week.deliveries,
    it => it.answerer() == some(it.letter.intended),
    letter => is_with_owner(week, letter),
    Letter.all.size,
  )
}

proof fn strangers_add_up(week: Week) {
  claim week.deliveries.filter_map(story_begun_by).size
    == Letter.all.count(letter => is_with_stranger(week, letter))

  count_by_letter(
    week.deliveries,
    it => story_begun_by(it) is not none,
    letter => is_with_stranger(week, letter),
    Letter.all.size,
  )
  one_story_each(week.deliveries)
}

proof fn one_story_each(deliveries: [Delivery]) {
  claim deliveries.filter_map(story_begun_by).size
    == deliveries.count(it => story_begun_by(it) is not none)
}

proof fn stories_match_houses(week: Week) {
  claim every story: Story {
    week.deliveries.filter_map(story_begun_by).has(story) == week.has_begun(story)
  }
}

proof fn whole_week_adds_up(week: Week) {
  require week.is_over()
  claim Letter.all.count(letter => is_with_owner(week, letter))
      + Letter.all.count(letter => is_with_stranger(week, letter))
      + Letter.all.count(letter => week.is_in_van(letter))
    == letter_count(week)

  posted_are_counted_once(week, Letter.all)
  if week.legacy is some(left) {
    count_same(Letter.all, letter => week.places.has(letter), letter => left.brings(letter))
    christmas_adds_up(left)
  } else if week.places.has(:proposal) {
    count_same(
      Letter.all,
      letter => week.places.has(letter),
      letter => letter.season == :october and letter != :weather,
    )
  } else {
    count_same(
      Letter.all,
      letter => week.places.has(letter),
      letter => letter.season == :october and letter != :proposal,
    )
  }
}

proof fn christmas_adds_up(left: Legacy) {
  claim Letter.all.count(letter => left.brings(letter)) == 13 + friendships_in(left)
}

proof fn posted_are_counted_once(week: Week, letters: [Letter]) {
  claim letters.count(letter => is_with_owner(week, letter))
      + letters.count(letter => is_with_stranger(week, letter))
      + letters.count(letter => week.is_in_van(letter))
    == letters.count(letter => week.places.has(letter))
}

// If each chosen letter has one counted delivery and the others have none, there are as many of
// those deliveries as letters. This is shown for the first `end` letters, by induction.
proof fn count_by_letter(
  deliveries: [Delivery],
  is_counted: fn(Delivery) -> Bool,
  is_chosen: fn(Letter) -> Bool,
  end: Int,
) {
  require 0 <= end <= Letter.all.size
  require every letter: Letter {
    deliveries.count(it => it.letter == letter and is_counted(it)) == Int(is_chosen(letter))
  }

  claim deliveries.count(it => Int(it.letter) < end and is_counted(it))
    == Letter.all[..end].count(is_chosen)

  if end > 0 {
    count_by_letter(deliveries, is_counted, is_chosen, end - 1)
    spec last = Letter.all[end - 1]
    prove Int(last) == end - 1
    count_apart(
      deliveries,
      it => Int(it.letter) < end and is_counted(it),
      it => Int(it.letter) < end - 1 and is_counted(it),
      it => it.letter == last and is_counted(it),
    )
  }
}

proof fn count_apart(
  deliveries: [Delivery],
  is_either: fn(Delivery) -> Bool,
  is_one: fn(Delivery) -> Bool,
  is_other: fn(Delivery) -> Bool,
) {
  require every it in deliveries { Int(is_either(it)) == Int(is_one(it)) + Int(is_other(it)) }
  claim deliveries.count(is_either) == deliveries.count(is_one) + deliveries.count(is_other)
}
