// How a week has turned out.
import ./deliveries { Outcome }
import ./stories { Story, story_begun_by }
import ./week { Week }

pub data Report {
  as_addressed: Int,
  passed_on: Int,
  stories: List<Story>,
  undelivered: Int,
  ending: Ending,
}

pub type Ending = engaged | proposal_astray | still_meaning_to

pub fn report_on(week: Week) -> Report {
  Report {
    as_addressed: count_of(week, :as_addressed),
    passed_on: count_of(week, :passed_on),
    stories: week.deliveries.filter_map(story_begun_by),
    undelivered: week.places.count((letter, _) => week.is_in_van(letter)),
    ending: ending_of(week),
  }
}

fn count_of(week: Week, outcome: Outcome) -> Int {
  week.deliveries.count(delivery => delivery.outcome() == outcome)
}

fn ending_of(week: Week) -> Ending {
  // Mr. Finch is never engaged to anyone but the tall Miss Ward.
  claim (result == :engaged) == (week.places.get(:proposal) is some(:house(:constance)))

  match week.places.get(:proposal) {
    some(:house(_)) => :engaged
    some(_) => :proposal_astray
    none => :still_meaning_to
  }
}

// What the Post Office makes of the clerk.
pub type Standing = hoarder | model | haphazard | meddler | providence

pub fn Report.standing(self) -> Standing {
  if @undelivered >= 6 { return :hoarder }
  if @stories.size >= 10 { return :providence }
  if @stories.size >= 3 { return :meddler }
  if @stories.size + @passed_on + @undelivered == 0 { :model } else { :haphazard }
}
