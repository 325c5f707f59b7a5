// How a week has turned out.
import ./deliveries { Delivery, Outcome }
import ./legacy { Legacy }
import ./letters { Letter }
import ./stories { Story, story_begun_by }
import ./timetable { Season }
import ./week { Place, Week }

part proofs/report

pub data Report {
  season: Season,
  as_addressed: Size,
  passed_on: Size,
  stories: List<Story>,
  undelivered: Size,
  ending: Ending,
}

pub type Ending =
  | engaged
  | proposal_astray
  | still_meaning_to
  // Christmas has a happy ending and a sorry one for each of October's.
  | married
  | wedding_put_off
  | heard_at_last
  | still_unheard
  | he_said_yes
  | leap_year_lost

pub fn report_on(week: Week) -> Report {
  // The tally comes from the deliveries, and says just what's to be seen in the houses and the van.
  claim result.as_addressed == week.deliveries.count(it => it.reader == it.letter.intended)
  claim result.as_addressed + result.passed_on
    == Letter.all.count(letter => is_with_owner(week, letter))
  claim result.stories.size == Letter.all.count(letter => is_with_stranger(week, letter))
  claim result.undelivered
    == Letter.all.count(letter => week.places.get(letter) is some(:slot | :bagged_for(_)))
  claim every story: Story { result.stories.has(story) == week.has_begun(story) }

  // No letter is left out of the final tally, or counted twice.
  claim if week.is_over() {
    result.as_addressed + result.passed_on + result.stories.size + result.undelivered
      == letter_count(week)
  }

  // Mr. Finch is never engaged to anyone but the tall Miss Ward.
  claim (result.ending == :engaged) == (week.places.get(:proposal) is some(:house(:constance)))
  claim (result.ending == :proposal_astray) == week.is_in_van(:proposal)
  claim (result.ending == :still_meaning_to)
    == (week.legacy is none and not week.places.has(:proposal))

  // Christmas ends happily just when Monday's letter is in its owner's house.
  claim result.season == week.season()
  claim (result.ending == :married) == (week.places.get(:licence) is some(:house(:finch)))
  claim (result.ending == :wedding_put_off) == week.is_in_van(:licence)
  claim (result.ending == :heard_at_last)
    == (week.places.get(:dead_letter) is some(:house(:constance)))
  claim (result.ending == :still_unheard) == week.is_in_van(:dead_letter)
  claim (result.ending == :he_said_yes) == (week.places.get(:leap_year) is some(:house(:finch)))
  claim (result.ending == :leap_year_lost) == week.is_in_van(:leap_year)

  proof owners_add_up(week)
  proof strangers_add_up(week)
  proof stories_match_houses(week)
  proof if week.is_over() { whole_week_adds_up(week) }
  Report {
    season: week.season(),
    as_addressed: count_of(week, :as_addressed),
    passed_on: count_of(week, :passed_on),
    stories: week.deliveries.filter_map(story_begun_by),
    undelivered: Letter.all.count(letter => week.is_in_van(letter)),
    ending: ending_of(week),
  }
}

// Christmas has thirteen letters, and one more for each friendship that began in October.
spec fn letter_count(week: Week) -> Int {
  if week.legacy is some(left) { 13 + friendships_in(left) } else { 21 }
}

spec fn friendships_in(left: Legacy) -> Int {
  Story.all.count(story => {
    story.letter.season == :october and story.kind == :friendship and left.stories.has(story)
  })
}

spec fn is_with_owner(week: Week, letter: Letter) -> Bool {
  week.places.get(letter) is some(:house(person)) and person == letter.intended
}

spec fn is_with_stranger(week: Week, letter: Letter) -> Bool {
  week.places.get(letter) is some(:house(person)) and person != letter.intended
}

fn count_of(week: Week, outcome: Outcome) -> Size {
  week.deliveries.count(delivery => delivery.outcome() == outcome)
}

fn ending_of(week: Week) -> Ending {
  if week.legacy is some(left) {
    return if week.is_errand_done() { left.errand.happy } else { left.errand.sorry }
  }

  match week.places.get(:proposal) {
    some(:house(_)) => :engaged
    some(_) => :proposal_astray
    none => :still_meaning_to
  }
}

// What the Post Office makes of the clerk.
pub type Standing = hoarder | model | haphazard | meddler | providence

pub fn Report.standing(self) -> Standing {
  spec most_meddling = if @season == :october { 9 } else { 5 }
  claim (result == :hoarder) == (@undelivered > 5)
  claim (result == :providence) == (@undelivered <= 5 and @stories.size > most_meddling)
  claim (result == :meddler) == (@undelivered <= 5 and 3 <= @stories.size <= most_meddling)
  claim (result == :model) == (@undelivered == 0 and @passed_on == 0 and @stories.is_empty())

  if @undelivered >= 6 { return :hoarder }
  if @stories.size >= (if @season == :october { 10 } else { 6 }) { return :providence }
  if @stories.size >= 3 { return :meddler }
  if @stories.size + @passed_on + @undelivered == 0 { :model } else { :haphazard }
}
