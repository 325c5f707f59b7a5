// Why a thread has just its own letter's cards, and no story has two threads.
part of threads

// What `thread_of` needs to know about one letter's deliveries, and the cards that they set going.
proof fn gathers_one_letter(week: Week, letter: Letter) {
  spec deliveries = week.deliveries.filter(delivery => delivery.letter == letter)
  spec cards = deliveries.flat_map(cards_from)
  claim deliveries.last() == week.deliveries.last_where(delivery => delivery.letter == letter)
  claim every card in cards {
    any delivery in week.deliveries { delivery.letter == letter and cards_from(delivery).has(card) }
  }

  claim every delivery in week.deliveries {
    if delivery.letter == letter {
      every card in cards_from(delivery) { cards.has(card) }
    }
  }

  claim if deliveries.last() is some(latest) { week.deliveries.has(latest) }

  gathers_each_card(deliveries, cards_from)
}

proof fn gathers_each_card(deliveries: [Delivery], cards_of: fn(Delivery) -> List<Postcard>) {
  claim every card in deliveries.flat_map(cards_of) {
    any delivery in deliveries { cards_of(delivery).has(card) }
  }

  claim every delivery in deliveries {
    every card in cards_of(delivery) { deliveries.flat_map(cards_of).has(card) }
  }
}

// A courtship either encourages Mr. Finch to propose, or is begun by October's last bag.
proof fn late_or_encouraging(week: Week, delivery: Delivery) {
  require week.deliveries.has(delivery)
  claim if story_begun_by(delivery)?.kind == :courtship {
    week.legacy is none
      and (if week.places.has(:weather) { delivery.leg == leg_count - 1 })
      and (if week.is_over() { week.places.has(:weather) != week.places.has(:proposal) })
  }

  courts_in_wendmouth(delivery)
}

proof fn comes_of_own_letter(letters: [Letter], thread_for: fn(Letter) -> Thread?, story: Story) {
  require every letter in letters {
    if thread_for(letter) is some(thread) and thread.story() == story { letter == story.letter }
  }

  claim letters.filter_map(thread_for).count(thread => thread.story() == story)
    <= letters.count(letter => letter == story.letter)
}
