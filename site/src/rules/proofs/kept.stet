// Why the album has no story twice.
part of kept

proof fn gathers_both_weeks(year: Year, stories_in: fn(Week) -> List<Story>, story: Story) {
  claim year.weeks().flat_map(stories_in).has(story)
    == (stories_in(year.week).has(story)
      or (year.october is some(october) and stories_in(october).has(story)))
}

proof fn is_chosen_once(is_chosen: fn(Story) -> Bool, story: Story) {
  claim Story.all.filter(is_chosen).count(it => it == story) == Int(is_chosen(story))
  claim Story.all.filter(is_chosen).has(story) == is_chosen(story)

  prove Story.all.count(it => it == story) == 1
}

proof fn retells_each(stories: [Story], story: Story) {
  claim tellings(stories.map(retelling), story) == stories.count(it => it == story)
}

// A story's letter has a place in only one of the two weeks.
proof fn is_told_in_one_week(year: Year, story: Story) {
  spec above = own_threads(year)
  claim tellings(above, story) <= Int(year.has_begun(story))

  spec now = threads(year.week)
  prove if tellings(now, story) > 0 { year.week.has_begun(story) }
  if year.october is some(october) {
    spec then = threads(october)
    prove above == then + now
    prove if tellings(then, story) > 0 { october.has_begun(story) }
    prove not (october.places.has(story.letter) and year.week.places.has(story.letter))
    count_join(then, now, thread => thread.story() == story)
  } else {
    prove above == now
  }
}

// Christmas has none of October's letters.
proof fn no_begun_story_is_of_another_october(year: Year, story: Story) {
  claim not (year.has_begun(story) and is_of_another_october(year, story))
}
