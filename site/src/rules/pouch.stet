// The postcards that come aboard at the start of a leg.
import ./threads { Thread, threads }
import ./week { Week }

// The threads that have just had news, with only their new cards.
pub fn pouch(week: Week) -> List<Thread> {
  threads(week)
    .map(thread => Thread { ..thread, cards: thread.cards.filter(card => card.leg == week.leg) })
    .filter(thread => not thread.cards.is_empty())
}
