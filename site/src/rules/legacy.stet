// What an October leaves to the Christmas that follows it.
import ../words/contents { sender }
import ./letters { Letter }
import ./people { Person }
import ./report { Ending, report_on }
import ./stories { Story }
import ./week { Place, Week }

// The letter that October's ending gives the clerk to deliver, and how Christmas may end.
pub table Errand | letter: Letter | happy: Ending  | sorry: Ending {
  licence        | :licence       | :married       | :wedding_put_off
  dead_letter    | :dead_letter   | :heard_at_last | :still_unheard
  leap_year      | :leap_year     | :he_said_yes   | :leap_year_lost
}

// An errand's letter comes on Monday's first run, and concerns only its owner.
claim every errand: Errand {
  errand.letter.season == :christmas and errand.letter.leg == 0 and every person: Person {
    errand.letter.subject.concerns(person) == (person == errand.letter.intended)
  }
}

// The friendship that a letter carries forward.
pub table sequel_to(letter: Letter) -> Story? {
  :homesick => :quiet_room
  :ladder   => :brothers
  :lecture  => :colleague
  :tea_cosy => :fleet
  :woodworm => :sermons
  :prize    => :navigation
  :reprint  => :elephant
  else      => none
}

// Each of October's friendships has one sequel, and no other story has any.
claim every story: Story {
  Letter.all.count(letter => sequel_to(letter) == story)
    == Int(story.kind == :friendship and story.letter.season == :october)
}

// A sequel is from the same sender, is for October's stranger, and concerns nobody else.
claim every letter: Letter {
  if sequel_to(letter) is some(story) {
    letter.season == :christmas
      and sender(letter) == sender(story.letter)
      and letter.postmark == story.letter.postmark
      and letter.intended == story.stranger
      and every person: Person {
        letter.subject.concerns(person) == (person == story.stranger)
      }
  }
}

pub data Legacy { errand: Errand, stories: List<Story>, proposal_returners: List<Person> }

pub fn legacy_of(october: Week) -> Legacy {
  claim every story: Story { result.stories.has(story) == october.has_begun(story) }

  claim (result.errand == :licence)
    == (october.places.get(:proposal) == some(Place.house(:constance)))
  claim (result.errand == :dead_letter) == october.is_in_van(:proposal)
  claim result.proposal_returners == october.returners(:proposal)

  report = report_on(october)
  errand: Errand = match report.ending {
    :engaged => :licence
    :proposal_astray => :dead_letter
    else => :leap_year
  }

  Legacy { errand, stories: report.stories, proposal_returners: october.returners(:proposal) }
}

// Whether this letter is in the post at Christmas.
pub fn Legacy.brings(self, letter: Letter) -> Bool {
  if Errand.all.any(errand => errand.letter == letter) { return letter == @errand.letter }
  if sequel_to(letter) is some(story) { return @stories.has(story) }
  letter.season == :christmas
}

// Who had sent this letter back before Christmas. Only the dead letter was in the post then, as the
// proposal.
pub fn Legacy.returners_in_october(self, letter: Letter) -> List<Person> {
  if letter == :dead_letter { @proposal_returners } else { [] }
}
