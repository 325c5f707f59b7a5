// The postcards that each delivery sets going, and when they come through the van.
import ../words/contents
import ../words/exchanges { exchange, exchange_after_last_post }
import ../words/remarks
import ./deliveries { Delivery }
import ./letters { Letter }
import ./people { Person }
import ./report { report_on }
import ./stories { Story, story_begun_by }
import ./timetable { last_leg, leg_count, next_call_leg, station_on }
import ./week { Week, courts_in_wendmouth }

pub type Writer = resident(Person) | sender

// `leg` is the leg at whose start the card comes aboard.
pub data Postcard { writer: Writer, words: Text, leg: Int }

// The card's writer, if that's someone who lives in the valley.
pub fn Postcard.resident(self, letter: Letter) -> Person? {
  claim (result is none) == (@writer == :sender and not letter.is_from_finch())

  match @writer {
    :resident(person) => person
    :sender => if letter.is_from_finch() { :finch } else { none }
  }
}

// All that has come of one letter so far.
pub data Thread {
  key letter: Letter,
  latest: Delivery,
  cards: List<Postcard>,
  has_more_to_come: Bool,
  // It's a courtship, but Mr. Finch had already written about the weather.
  is_too_late: Bool,
}

pub fn Thread.story(self) -> Story? { story_begun_by(@latest) }

fn cards_from(delivery: Delivery) -> List<Postcard> {
  // The reader always writes first, in the next pouch, and every card comes before the week is out.
  claim result.first() is some(card) and card.writer == :resident(delivery.reader)
  claim if delivery.leg < leg_count {
    result[0].leg == delivery.leg + 1
      and every card in result { delivery.leg < card.leg <= leg_count }
  }

  // But for the reader's word to the clerk, a resident writes only if the letter could concern
  // them and they've kept it.
  claim every at, card in result {
    if card.writer is :resident(person) {
      (delivery.answerer() == some(person) and delivery.letter.subject.concerns(person))
        or (at == 0 and card.words == word_to_clerk(delivery))
    }
  }

  claim if delivery.answerer() is some(person) {
    (any card in result { card.writer == :resident(person) })
      and result[Int(person != delivery.reader)..] == answers(delivery, person)
  } else {
    result.size == 1
  }

  reader = delivery.reader
  leg = delivery.leg + 1
  answerer = delivery.answerer() else {
    refusal = remarks.on_returning(delivery.letter, reader)
    return [Postcard { writer: :resident(reader), words: refusal, leg }]
  }

  if answerer == reader { return answers(delivery, answerer) }
  words = remarks.on_passing(reader, answerer)
  [Postcard { writer: :resident(reader), words, leg }] + answers(delivery, answerer)
}

spec fn word_to_clerk(delivery: Delivery) -> Str {
  answerer = delivery.answerer() else return remarks.on_returning(delivery.letter, delivery.reader)
  remarks.on_passing(delivery.reader, answerer)
}

// A story's cards come one to a leg, and the last pouch of the week has any that are left.
fn answers(delivery: Delivery, answerer: Person) -> List<Postcard> {
  // The owner sends the letter's proper reply, and a stranger begins their own story. Only a
  // courtship that the last bag begins is told differently.
  claim if story_begun_by(delivery) is some(story) {
    is_late = story.kind == :courtship and delivery.leg == leg_count - 1
    told = if is_late { exchange_after_last_post(story) } else { exchange(story) }
    result.size == exchange(story).size and every turn, card in result { card.words == told[turn] }
  } else {
    result.size == 1 and result[0].words == contents.proper_reply(delivery.letter)
  }

  var lines: List<Literal> = [contents.proper_reply(delivery.letter)]
  if story_begun_by(delivery) is some(story) {
    lines = if delivery.leg == last_leg { exchange_after_last_post(story) } else { exchange(story) }
  }

  List.filled_by(lines.size, turn => Postcard {
    writer: if turn % 2 == 0 { :resident(answerer) } else { :sender },
    words: lines[turn],
    leg: min(delivery.leg + 1 + turn, leg_count),
  })
}

fn thread_of(week: Week, letter: Letter) -> Thread? {
  claim (result is none) == every delivery in week.deliveries { delivery.letter != letter }
  claim if result is some(thread) {
    thread.letter == letter and every card in thread.cards { card.leg <= week.leg }
  }

  claim if result is some(thread) {
    thread.latest == week.deliveries.last_where(delivery => delivery.letter == letter)
  }

  // A thread has no card but those that its own letter has set going, and misses none that's due.
  claim if result is some(thread) {
    every card in thread.cards {
      any delivery in week.deliveries {
        delivery.letter == letter and cards_from(delivery).has(card)
      }
    }
  }

  claim if result is some(thread) {
    every delivery in week.deliveries {
      every card in cards_from(delivery) {
        if delivery.letter == letter and card.leg <= week.leg { thread.cards.has(card) }
      }
    }
  }

  // A courtship is too late just when the last bag began it, and his last letter was the weather.
  claim if result is some(thread) {
    thread.is_too_late
      == (thread.story()?.kind == :courtship
        and thread.latest.leg == leg_count - 1
        and week.places.has(:weather))
  }

  // So no courtship's closing line is at odds with the week's ending.
  claim if result is some(thread) and thread.story()?.kind == :courtship and week.is_over() {
    thread.is_too_late == (report_on(week).ending == :still_meaning_to)
  }

  deliveries = week.deliveries.filter(delivery => delivery.letter == letter)
  proof is_latest_of_letter(week.deliveries, letter)
  latest = try deliveries.last()
  proof gathers_each_card(deliveries, cards_from)
  cards = deliveries.flat_map(cards_from)
  prove every delivery in week.deliveries {
    if delivery.letter == letter {
      every card in cards_from(delivery) { cards.has(card) }
    }
  }

  prove week.deliveries.has(latest)
  proof if story_begun_by(latest)?.kind == :courtship { late_or_encouraging(week, latest) }
  Thread {
    letter,
    latest,
    cards: cards.filter(card => card.leg <= week.leg),
    has_more_to_come: cards.any(card => card.leg > week.leg),
    is_too_late: story_begun_by(latest)?.kind == :courtship and week.places.has(:weather),
  }
}

proof fn is_latest_of_letter(deliveries: [Delivery], letter: Letter) {
  claim deliveries.filter(delivery => delivery.letter == letter).last()
    == deliveries.last_where(delivery => delivery.letter == letter)
}

// A courtship either encourages Mr. Finch to propose, or is begun by October's last bag.
proof fn late_or_encouraging(week: Week, delivery: Delivery) {
  require week.deliveries.has(delivery), story_begun_by(delivery)?.kind == :courtship
  claim week.legacy is none
  claim if week.places.has(:weather) { delivery.leg == leg_count - 1 }
  claim if week.is_over() { week.places.has(:weather) != week.places.has(:proposal) }

  courts_in_wendmouth(delivery)
}

proof fn gathers_each_card(deliveries: [Delivery], cards_of: fn(Delivery) -> List<Postcard>) {
  claim every card in deliveries.flat_map(cards_of) {
    any delivery in deliveries { cards_of(delivery).has(card) }
  }

  claim every delivery in deliveries {
    every card in cards_of(delivery) { deliveries.flat_map(cards_of).has(card) }
  }
}

// Every letter that has been through a door, with the latest first.
pub fn threads(week: Week) -> List<Thread> {
  // No story has two threads, or any unless its letter is in its stranger's house.
  claim every story: Story { result.count(thread => thread.story() == story) <= 1 }
  claim every thread in result {
    if thread.story() is some(story) { week.has_begun(story) }
  }

  unsorted = Letter.all.filter_map(letter => thread_of(week, letter))
  prove every letter: Letter {
    if thread_of(week, letter) is some(thread) {
      week.deliveries.has(thread.latest) and thread.latest.letter == letter
    }
  }

  prove every thread in unsorted { week.deliveries.has(thread.latest) }
  prove every story: Story { unsorted.count(thread => thread.story() == story) <= 1 } by {
    comes_of_own_letter(Letter.all, letter => thread_of(week, letter), story)
    prove Letter.all.count(letter => letter == story.letter) == 1
  }

  unsorted.sorted_by(thread => -thread.latest.leg)
}

proof fn comes_of_own_letter(letters: [Letter], thread_for: fn(Letter) -> Thread?, story: Story) {
  require every letter in letters {
    if thread_for(letter) is some(thread) and thread.story() == story { letter == story.letter }
  }

  claim letters.filter_map(thread_for).count(thread => thread.story() == story)
    <= letters.count(letter => letter == story.letter)
}

// The threads that have just had news, with only their new cards.
pub fn pouch(week: Week) -> List<Thread> {
  threads(week)
    .map(thread => Thread { ..thread, cards: thread.cards.filter(card => card.leg == week.leg) })
    .filter(thread => not thread.cards.is_empty())
}

// A whole story, as if its letter had gone straight to the stranger in the first bag that it could.
pub fn retelling(story: Story) -> Thread {
  claim result.letter == story.letter and result.story() == story
  claim not result.has_more_to_come and not result.is_too_late

  // It's flung at the first call at the stranger's station, once the letter has come aboard.
  claim result.latest.reader == story.stranger and story.letter.leg <= result.latest.leg < leg_count
  claim every run in story.letter.leg..=result.latest.leg {
    (station_on(run) == story.stranger.station) == (run == result.latest.leg)
  }

  // It has all of the story's usual cards, one to a pouch, and none from anybody else.
  claim result.cards.size == exchange(story).size
  claim every turn, card in result.cards {
    card.words == exchange(story)[turn]
      and card.writer
        == (if turn % 2 == 0 { Writer.resident(story.stranger) } else { Writer.sender })
      and card.leg == min(result.latest.leg + 1 + turn, leg_count)
  }

  leg = next_call_leg(story.letter.leg, story.stranger.station)
  delivery = Delivery { letter: story.letter, reader: story.stranger, leg }
  Thread {
    letter: story.letter,
    latest: delivery,
    cards: cards_from(delivery),
    has_more_to_come: false,
    is_too_late: false,
  }
}
