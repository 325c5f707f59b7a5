// The stories that have been found, which the album keeps from one week to the next.
import ./moves { Year }
import ./report { report_on }
import ./retellings { retelling }
import ./stories { Story }
import ./threads { Thread, threads }
import ./week { Week }

part proofs/kept

// The stories that have been begun, this year or earlier.
pub fn stories_found_by(year: Year, earlier: [Story]) -> List<Story> {
  claim every story: Story {
    result.has(story) == (earlier.has(story) or year.has_begun(story))
  }

  this_year = year.weeks().flat_map(week => report_on(week).stories)
  prove every story: Story { this_year.has(story) == year.has_begun(story) } by {
    gathers_both_weeks(year, week => report_on(week).stories, story)
  }

  prove every story: Story {
    Story.all.filter(it => this_year.has(it) or earlier.has(it)).has(story)
      == (this_year.has(story) or earlier.has(story))
  } by {
    is_chosen_once(it => this_year.has(it) or earlier.has(it), story)
  }

  Story.all.filter(story => this_year.has(story) or earlier.has(story))
}

spec fn is_of_another_october(year: Year, story: Story) -> Bool {
  year.october is some(october) and story.letter.season == :october and not october.has_begun(story)
}

// Christmas follows from its own October, which the stories of any other would contradict.
fn can_be_told_in(week: Week, story: Story) -> Bool {
  legacy = week.legacy else return true
  story.letter.season == :christmas or legacy.stories.has(story)
}

// The stories that have been found and can be told this week, but for those that have a thread of
// their own this year.
pub fn kept_threads(year: Year, found: [Story]) -> List<Thread> {
  claim every thread in result { thread.story() is some(story) and thread == retelling(story) }
  claim every story: Story {
    tellings(result, story) == Int(
      found.has(story)
        and not is_of_another_october(year, story)
        and tellings(own_threads(year), story) == 0
    )
  }

  begun = year.weeks().flat_map(threads).filter_map(thread => thread.story())
  kept =
    Story.all.filter(it => found.has(it) and can_be_told_in(year.week, it) and not begun.has(it))
  prove every story: Story { begun.has(story) == (tellings(own_threads(year), story) > 0) }

  prove every story: Story {
    tellings(kept.map(retelling), story)
      == Int(found.has(story) and can_be_told_in(year.week, story) and not begun.has(story))
  } by {
    is_chosen_once(
      it => found.has(it) and can_be_told_in(year.week, it) and not begun.has(it),
      story,
    )
    retells_each(kept, story)
  }

  kept.map(retelling)
}

// The threads of this year's own deliveries, which the album has above the kept stories.
spec fn own_threads(year: Year) -> [Thread] { year.weeks().flat_map(threads) }

spec fn tellings(told: [Thread], story: Story) -> Int {
  told.count(thread => thread.story() == story)
}

// The album has each story that has been found just once, and has no other. At Christmas it leaves
// out those of other Octobers.
pub proof fn is_in_album_once(year: Year, earlier: [Story], story: Story) {
  spec above = own_threads(year)
  spec kept = kept_threads(year, stories_found_by(year, earlier))
  claim tellings(above, story) + tellings(kept, story)
    == Int(year.has_begun(story) or (earlier.has(story) and not is_of_another_october(year, story)))

  // So whatever was found before, Christmas tells of nothing that its October didn't have.
  claim if year.october is some(october) {
    every thread in above + kept {
      if thread.story() == story and story.letter.season == :october { october.has_begun(story) }
    }
  }

  is_told_in_one_week(year, story)
  no_begun_story_is_of_another_october(year, story)
  prove if is_of_another_october(year, story) {
    tellings(above, story) == 0 and tellings(kept, story) == 0
  }
}
