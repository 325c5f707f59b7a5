// The correspondences that begin when the wrong person answers a letter.
import json { Json }
import ./deliveries { Delivery }
import ./letters { Letter }
import ./people { Person }
import ./timetable { Season, next_call }

pub table Kind | last_word: Str {
  friendship   | "A friendship, and all your fault."
  muddle       | "A muddle, and all your fault."
  courtship    | "A courtship, and all your fault."
}

pub table Story   | letter: Letter | stranger: Person | kind: Kind  | title: Str {
  quiet_room      | :room          | :loam            | :friendship | "A Room That Does Not Tick"
  brothers        | :apology       | :samuel          | :friendship | "The Brothers Thrupp"
  colleague       | :bone          | :winnie          | :friendship | "My Learned Colleague"
  wrong_umbrella  | :umbrella      | :edith           | :courtship  | "The Short Miss Ward"
  cloth           | :complaint     | :fell            | :muddle     | "Father Under a Cloth"
  fleet           | :socks         | :blount          | :friendship | "Socks for the Fleet"
  sermons         | :insomnia      | :gale            | :friendship | "Sermons by Post"
  navigation      | :runaway       | :rudd            | :friendship | "Navigation for Beginners"
  head            | :likeness      | :mudd            | :muddle     | "My Husband's Head"
  royal_visit     | :queen         | :dora            | :muddle     | "The Royal Visit"
  elephant        | :rejection     | :sprat           | :friendship | "The Other Elephant"
  fourpence       | :overdue       | :rudd            | :courtship  | "Fourpence Owing"
  heaviest        | :catalogue     | :bunce           | :muddle     | "The Heaviest in the County"
  second_opinion  | :mixture       | :crake           | :muddle     | "The Mixture as Before"
  gentleman_moved | :regatta       | :bellini         | :courtship  | "The Gentleman Moved"
  millstone       | :hat           | :josiah          | :muddle     | "The Hat in Mill Lane"
  // Christmas's stories.
  forty_souls     | :soles         | :gale            | :muddle     | "Forty Souls"
  gladstone       | :poulterer     | :winnie          | :friendship | "Gladstone in the Wardrobe"
  back_half       | :pantomime     | :samuel          | :friendship | "A Supporting Part"
  bertha          | :oratorio      | :fell            | :friendship | "Eleven Bars for Bertha"
  still_angel     | :angel         | :dora            | :muddle     | "The Angel Who Kept Still"
  tin_patient     | :wrong_present | :crake           | :muddle     | "No Exchanges"
  fourteenth      | :invitation    | :mudd            | :friendship | "The Fourteenth Guest"
  nightshirt      | :apparition    | :pike            | :friendship | "The Late Mr. Pike"
}

pub Story is Json

pub fn stories_of(season: Season) -> List<Story> {
  Story.all.filter(story => story.letter.season == season)
}

// A story's stranger can still be reached when its letter comes aboard.
claim every story: Story {
  next_call(story.letter.leg, story.stranger.station) != :no_more
}

pub fn story_begun_by(delivery: Delivery) -> Story? {
  claim (result is not none) == (delivery.outcome() == :stranger_answered)
  claim every story: Story {
    (result == some(story))
      == (story.letter == delivery.letter and delivery.answerer() == some(story.stranger))
  }

  answerer = try delivery.answerer()
  story_between(delivery.letter, answerer)
}

fn story_between(letter: Letter, person: Person) -> Story? {
  Story.all.first_where(story => story.letter == letter and story.stranger == person)
}

// Every stranger who would answer a letter has a story, and every story can be begun.
claim every letter: Letter {
  every person: Person {
    (story_between(letter, person) is not none)
      == (person != letter.intended and letter.subject.concerns(person))
  }
}

claim every story: Story {
  story_begun_by(Delivery { letter: story.letter, reader: story.stranger, leg: 0 }) == story
}
