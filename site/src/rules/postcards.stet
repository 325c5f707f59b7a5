// The postcards that each delivery sets going, and when they come through the van.
import ../words/contents
import ../words/exchanges { exchange, exchange_after_last_post }
import ../words/remarks
import ./deliveries { Delivery }
import ./letters { Letter }
import ./people { Person }
import ./stories { story_begun_by }
import ./timetable { last_leg, leg_count }

pub type Writer = resident(Person) | sender

// `leg` is the leg at whose start the card comes aboard.
pub data Postcard { writer: Writer, words: Text, leg: Int }

// The card's writer, if that's someone who lives in the valley.
pub fn Postcard.resident(self, letter: Letter) -> Person? {
  claim (result is none) == (@writer == :sender and not letter.is_from_finch())

  match @writer {
    :resident(person) => person
    :sender => if letter.is_from_finch() { :finch } else { none }
  }
}

pub fn cards_from(delivery: Delivery) -> List<Postcard> {
  // The reader always writes first, in the next pouch, and every card comes before the week is out.
  claim result.first() is some(card) and card.writer == :resident(delivery.reader)
  claim if delivery.leg < leg_count {
    result[0].leg == delivery.leg + 1
      and every card in result { delivery.leg < card.leg <= leg_count }
  }

  // But for the reader's word to the clerk, a resident writes only if the letter could concern
  // them and they've kept it.
  claim every at, card in result {
    if card.writer is :resident(person) {
      (delivery.answerer() == some(person) and delivery.letter.subject.concerns(person))
        or (at == 0 and card.words == word_to_clerk(delivery))
    }
  }

  claim if delivery.answerer() is some(person) {
    (any card in result { card.writer == :resident(person) })
      and result[Int(person != delivery.reader)..] == answers(delivery, person)
  } else {
    result.size == 1
  }

  reader = delivery.reader
  leg = delivery.leg + 1
  answerer = delivery.answerer() else {
    refusal = remarks.on_returning(delivery.letter, reader)
    return [Postcard { writer: :resident(reader), words: refusal, leg }]
  }

  if answerer == reader { return answers(delivery, answerer) }
  words = remarks.on_passing(reader, answerer)
  [Postcard { writer: :resident(reader), words, leg }] + answers(delivery, answerer)
}

spec fn word_to_clerk(delivery: Delivery) -> Str {
  answerer = delivery.answerer() else return remarks.on_returning(delivery.letter, delivery.reader)
  remarks.on_passing(delivery.reader, answerer)
}

// A story's cards come one to a leg, and the last pouch of the week has any that are left.
fn answers(delivery: Delivery, answerer: Person) -> List<Postcard> {
  // The owner sends the letter's proper reply, and a stranger begins their own story. Only a
  // courtship that the last bag begins is told differently.
  claim if story_begun_by(delivery) is some(story) {
    is_late = story.kind == :courtship and delivery.leg == leg_count - 1
    told = if is_late { exchange_after_last_post(story) } else { exchange(story) }
    result.size == exchange(story).size and every turn, card in result { card.words == told[turn] }
  } else {
    result.size == 1 and result[0].words == contents.proper_reply(delivery.letter)
  }

  var lines: List<Literal> = [contents.proper_reply(delivery.letter)]
  if story_begun_by(delivery) is some(story) {
    lines = if delivery.leg == last_leg { exchange_after_last_post(story) } else { exchange(story) }
  }

  List.filled_by(lines.size, turn => Postcard {
    writer: if turn % 2 == 0 { :resident(answerer) } else { :sender },
    words: lines[turn],
    leg: min(delivery.leg + 1 + turn, leg_count),
  })
}
