// Why a thread has just its own letter's cards, and no story has two threads.
part of threads

proof fn is_latest_of_letter(deliveries: [Delivery], letter: Letter) {
  claim deliveries.filter(delivery => delivery.letter == letter).last()
    == deliveries.last_where(delivery => delivery.letter == letter)
}

// A courtship either encourages Mr. Finch to propose, or is begun by October's last bag.
proof fn late_or_encouraging(week: Week, delivery: Delivery) {
  require week.deliveries.has(delivery), story_begun_by(delivery)?.kind == :courtship
  claim week.legacy is none
  claim if week.places.has(:weather) { delivery.leg == leg_count - 1 }
  claim if week.is_over() { week.places.has(:weather) != week.places.has(:proposal) }

  courts_in_wendmouth(delivery)
}

proof fn gathers_each_card(deliveries: [Delivery], cards_of: fn(Delivery) -> List<Postcard>) {
  claim every card in deliveries.flat_map(cards_of) {
    any delivery in deliveries { cards_of(delivery).has(card) }
  }

  claim every delivery in deliveries {
    every card in cards_of(delivery) { deliveries.flat_map(cards_of).has(card) }
  }
}

proof fn comes_of_own_letter(letters: [Letter], thread_for: fn(Letter) -> Thread?, story: Story) {
  require every letter in letters {
    if thread_for(letter) is some(thread) and thread.story() == story { letter == story.letter }
  }

  claim letters.filter_map(thread_for).count(thread => thread.story() == story)
    <= letters.count(letter => letter == story.letter)
}
