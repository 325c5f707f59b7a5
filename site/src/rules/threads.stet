// Each letter's postcards so far, gathered in a thread.
import ./deliveries { Delivery }
import ./letters { Letter }
import ./postcards { Postcard, cards_from }
import ./report { report_on }
import ./stories { Story, story_begun_by }
import ./timetable { leg_count }
import ./week { Week, courts_in_wendmouth }

part proofs/threads

// All that has come of one letter so far.
pub data Thread {
  key letter: Letter,
  latest: Delivery,
  cards: List<Postcard>,
  has_more_to_come: Bool,
  // It's a courtship, but Mr. Finch had already written about the weather.
  is_too_late: Bool,
}

pub fn Thread.story(self) -> Story? { story_begun_by(@latest) }

pub fn thread_of(week: Week, letter: Letter) -> Thread? {
  claim (result is none) == every delivery in week.deliveries { delivery.letter != letter }
  claim if result is some(thread) {
    thread.letter == letter and every card in thread.cards { card.leg <= week.leg }
  }

  claim if result is some(thread) {
    thread.latest == week.deliveries.last_where(delivery => delivery.letter == letter)
  }

  // A thread has no card but those that its own letter has set going, and misses none that's due.
  claim if result is some(thread) {
    every card in thread.cards {
      any delivery in week.deliveries {
        delivery.letter == letter and cards_from(delivery).has(card)
      }
    }
  }

  claim if result is some(thread) {
    every delivery in week.deliveries {
      every card in cards_from(delivery) {
        if delivery.letter == letter and card.leg <= week.leg { thread.cards.has(card) }
      }
    }
  }

  // A courtship is too late just when the last bag began it, and his last letter was the weather.
  claim if result is some(thread) {
    thread.is_too_late
      == (thread.story()?.kind == :courtship
        and thread.latest.leg == leg_count - 1
        and week.places.has(:weather))
  }

  // So no courtship's closing line is at odds with the week's ending.
  claim if result is some(thread) and thread.story()?.kind == :courtship and week.is_over() {
    thread.is_too_late == (report_on(week).ending == :still_meaning_to)
  }

  deliveries = week.deliveries.filter(delivery => delivery.letter == letter)
  proof is_latest_of_letter(week.deliveries, letter)
  latest = try deliveries.last()
  proof gathers_each_card(deliveries, cards_from)
  cards = deliveries.flat_map(cards_from)
  prove every delivery in week.deliveries {
    if delivery.letter == letter {
      every card in cards_from(delivery) { cards.has(card) }
    }
  }

  prove week.deliveries.has(latest)
  proof if story_begun_by(latest)?.kind == :courtship { late_or_encouraging(week, latest) }
  Thread {
    letter,
    latest,
    cards: cards.filter(card => card.leg <= week.leg),
    has_more_to_come: cards.any(card => card.leg > week.leg),
    is_too_late: story_begun_by(latest)?.kind == :courtship and week.places.has(:weather),
  }
}

// Every letter that has been through a door, with the latest first.
pub fn threads(week: Week) -> List<Thread> {
  // No story has two threads, or any unless its letter is in its stranger's house.
  claim every story: Story { result.count(thread => thread.story() == story) <= 1 }
  claim every thread in result {
    if thread.story() is some(story) { week.has_begun(story) }
  }

  unsorted = Letter.all.filter_map(letter => thread_of(week, letter))
  prove every letter: Letter {
    if thread_of(week, letter) is some(thread) {
      week.deliveries.has(thread.latest) and thread.latest.letter == letter
    }
  }

  prove every thread in unsorted { week.deliveries.has(thread.latest) }
  prove every story: Story { unsorted.count(thread => thread.story() == story) <= 1 } by {
    comes_of_own_letter(Letter.all, letter => thread_of(week, letter), story)
    prove Letter.all.count(letter => letter == story.letter) == 1
  }

  unsorted.sorted_by(thread => -thread.latest.leg)
}
