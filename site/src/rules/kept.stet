// The stories that the album keeps from earlier weeks.
import ./moves { Year }
import ./postcards { Thread, retelling, threads }
import ./stories { Story }

// The stories that have been found, but for those that have a thread of their own this year.
pub fn kept_threads(year: Year, found: [Story]) -> List<Thread> {
  begun = year.weeks().flat_map(threads).filter_map(thread => thread.story())
  Story.all.filter(story => found.has(story) and not begun.has(story)).map(retelling)
}
