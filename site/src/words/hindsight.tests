// Nothing at Christmas may speak of a story or an ending that its own October didn't have.
import ../rules/addresses { written }
import ../rules/clerk { christmas_moves, every_mistake, keeping, moves_for, october_for }
import ../rules/legacy { Errand }
import ../rules/letters { Letter }
import ../rules/moves { Move, replay }
import ../rules/notes { notes_so_far }
import ../rules/people { Person }
import ../rules/report { Standing, report_on }
import ../rules/stories { Story, stories_of }
import ../rules/threads { threads }
import ../rules/timetable { leg_count }
import ./contents { message, sender }
import ./endings { epilogue, headline, memorandum }
import ./guard { advice }

// Phrases that would give each story away.
table telltales(story: Story) -> List<Literal> {
  :quiet_room      => ["lodger", "landlady", "Moss", "B flat", "clock on"]
  :brothers        => ["ladder", "Tabitha", "sofa"]
  :colleague       => ["plesiosaur", "Ingleby", "the Society"]
  :wrong_umbrella  => ["atlas", "drafts"]
  :cloth           => ["cuttlefish", "mirror", "bosun"]
  :fleet           => ["stokehold", "Alfie", " sock", "heels"]
  :sermons         => ["woodpecker", "Wakeling", "Noah do"]
  :navigation      => ["navigation", "Percy"]
  :head            => ["Gerald", "alabaster", "Lady Maud"]
  :royal_visit     => ["Queen", "red carpet", "prize day"]
  :elephant        => [" eel", "Quill", "authoress", "whelks"]
  :fourpence       => ["ourpence", "twelfth", "the long way"]
  :heaviest        => ["Arthur", "silver spoon"]
  :second_opinion  => ["Herbert", "Myfanwy"]
  :gentleman_moved => ["blur", "did not blink"]
  :millstone       => ["millstone", "Lovibond"]
  else             => []
}

table telltales_of_ending(errand: Errand) -> List<Literal> {
  :licence     => ["licence", "wedding", "Boxing Day", "I will”"]
  :dead_letter => ["Dead Letter", "postmarked October", "her silence", "not speaking", "twice you"]
  :leap_year   => ["leap year", "my husband", "usual resolution", "one knee"]
}

// All that can be read in a Christmas after this October, whoever is sent whatever.
fn all_that_is_said(october: List<Move>) -> Text {
  var said = List<Text>()
  monday = christmas_moves(october, 0)
  flings = List.filled(leg_count, Move.fling)
  for letter, _ in replay(monday + flings).places {
    said += [written(letter), Text(message(letter)), Text(sender(letter).name)]
    for reader in Person.all {
      week = replay(monday + flings[..letter.leg] + [Move.bag(letter, reader)] + flings)
      said += threads(week).flat_map(thread => thread.cards.map(card => card.words))
    }
  }

  for moves in [christmas_moves(october, leg_count), monday + flings] {
    for end in monday.size..=moves.size { said.push(advice(replay(moves[..end]))) }
    ending = report_on(replay(moves)).ending
    said += [Text(headline(ending)), Text(epilogue(ending))]
    said += notes_so_far(replay(moves)).map(note => note.words)
  }

  said += Standing.all.map(standing => Text(memorandum(standing, :christmas)))
  said += stories_of(:christmas).map(story => "{story.title} {story.letter.subject.label}")
  said.join("\n")
}

fn stories_told_in(said: Str) -> List<Story> {
  Story.all.filter(story => telltales(story).any(phrase => said.contains(phrase)))
}

test "Christmas speaks of an October story just if it's a friendship that began" {
  set_time_limit(120s)
  story = each(stories_of(:october))
  said = all_that_is_said(moves_for(15, [(story.letter, story.stranger)]))
  expect stories_told_in(said) == if story.kind == :friendship { [story] } else { [] }
}

test "Christmas speaks of October's own ending, and of neither of the others" {
  errand = each(Errand.all)
  said = all_that_is_said(october_for(errand))
  expect stories_told_in(said) == []
  for other in Errand.all {
    for phrase in telltales_of_ending(other) {
      expect (phrase, said.contains(phrase)) == (phrase, other == errand)
    }
  }
}

test "while the licence is kept, no card says that they're married" {
  for mistakes in [List<(Letter, Person)>(), every_mistake(:christmas)] {
    october = moves_for(15, every_mistake(:october))
    week = replay(keeping([:licence], christmas_moves(october, leg_count, mistakes)))
    for card in threads(week).flat_map(thread => thread.cards) {
      expect not ["married", "wedding", "Mrs. Finch"].any(word => card.words.contains(word))
    }
  }
}
