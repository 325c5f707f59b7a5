// How a story is told once the week that began it has gone.
import ../words/exchanges { exchange }
import ./deliveries { Delivery }
import ./postcards { Writer, cards_from }
import ./stories { Story }
import ./threads { Thread }
import ./timetable { leg_count, next_call_leg, station_on }

// A whole story, as if its letter had gone straight to the stranger in the first bag that it could.
pub fn retelling(story: Story) -> Thread {
  claim result.letter == story.letter and result.story() == story
  claim not result.has_more_to_come and not result.is_too_late

  // It's flung at the first call at the stranger's station, once the letter has come aboard.
  claim result.latest.reader == story.stranger and story.letter.leg <= result.latest.leg < leg_count
  claim every run in story.letter.leg..=result.latest.leg {
    (station_on(run) == story.stranger.station) == (run == result.latest.leg)
  }

  // It has all of the story's usual cards, one to a pouch, and none from anybody else.
  claim result.cards.size == exchange(story).size
  claim every turn, card in result.cards {
    card.words == exchange(story)[turn]
      and card.writer
        == (if turn % 2 == 0 { Writer.resident(story.stranger) } else { Writer.sender })
      and card.leg == min(result.latest.leg + 1 + turn, leg_count)
  }

  leg = next_call_leg(story.letter.leg, story.stranger.station)
  delivery = Delivery { letter: story.letter, reader: story.stranger, leg }
  Thread {
    letter: story.letter,
    latest: delivery,
    cards: cards_from(delivery),
    has_more_to_come: false,
    is_too_late: false,
  }
}
