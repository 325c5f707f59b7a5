// Each letter's postcards so far, gathered in a thread.
import ./deliveries { Delivery }
import ./letters { Letter }
import ./postcards { Postcard, cards_from }
import ./report { report_on }
import ./stories { Story, story_begun_by }
import ./timetable { leg_count }
import ./week { Week, courts_in_wendmouth, is_in_table_once }

part proofs/threads

// All that has come of one letter so far.
pub data Thread {
  key letter: Letter,
  latest: Delivery,
  cards: List<Postcard>,
  has_more_to_come: Bool,
  // It's a courtship, but Mr. Finch had already written about the weather.
  is_too_late: Bool,
}

pub fn Thread.story(self) -> Story? { story_begun_by(@latest) }

pub fn thread_of(week: Week, letter: Letter) -> Thread? {
  claim (result is none) == every delivery in week.deliveries { delivery.letter != letter }
  claim if result is some(thread) {
    thread.letter == letter
      and thread.latest == week.deliveries.last_where(delivery => delivery.letter == letter)
  }

  claim if result is some(thread) { has_just_its_due_cards(thread, week) }
  claim if result is some(thread) { is_rightly_marked_too_late(thread, week) }

  proof gathers_one_letter(week, letter)
  deliveries = week.deliveries.filter(delivery => delivery.letter == letter)
  latest = try deliveries.last()
  proof late_or_encouraging(week, latest)
  cards = deliveries.flat_map(cards_from)
  Thread {
    letter,
    latest,
    cards: cards.filter(card => card.leg <= week.leg),
    has_more_to_come: cards.any(card => card.leg > week.leg),
    is_too_late: story_begun_by(latest)?.kind == :courtship and week.places.has(:weather),
  }
}

// A thread has every due card that its own letter has set going, and no other.
spec fn has_just_its_due_cards(thread: Thread, week: Week) -> Bool {
  has_no_other = every card in thread.cards {
    card.leg <= week.leg and any delivery in week.deliveries {
      delivery.letter == thread.letter and cards_from(delivery).has(card)
    }
  }

  misses_none = every delivery in week.deliveries {
    every card in cards_from(delivery) {
      if delivery.letter == thread.letter and card.leg <= week.leg { thread.cards.has(card) }
    }
  }

  has_no_other and misses_none
}

// A courtship is too late just when the last bag began it, and his last letter was the weather. So
// no courtship's closing line is at odds with the week's ending.
spec fn is_rightly_marked_too_late(thread: Thread, week: Week) -> Bool {
  if thread.story()?.kind != :courtship { return not thread.is_too_late }
  suits_ending = thread.is_too_late == (report_on(week).ending == :still_meaning_to)
  thread.is_too_late == (thread.latest.leg == leg_count - 1 and week.places.has(:weather))
    and (suits_ending or not week.is_over())
}

// Every letter that has been through a door, with the latest first.
pub fn threads(week: Week) -> List<Thread> {
  // No story has two threads, or any unless its letter is in its stranger's house.
  claim every story: Story { result.count(thread => thread.story() == story) <= 1 }
  claim every thread in result {
    if thread.story() is some(story) { week.has_begun(story) }
  }

  unsorted = Letter.all.filter_map(letter => thread_of(week, letter))
  prove every thread in unsorted { week.deliveries.has(thread.latest) }
  prove every story: Story { unsorted.count(thread => thread.story() == story) <= 1 } by {
    comes_of_own_letter(Letter.all, letter => thread_of(week, letter), story)
    is_in_table_once(story.letter)
  }

  unsorted.sorted_by(thread => -thread.latest.leg)
}
