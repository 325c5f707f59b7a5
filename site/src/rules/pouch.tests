import ../words/glossary { foretells_ending, urges_writing }
import ./clerk { Whim, careless_moves, every_mistake, week_after }
import ./letters { Letter }
import ./moves { Move, replay }
import ./people { Person }
import ./postcards { Postcard, Writer }
import ./stories { Story }
import ./threads { thread_of }
import ./timetable { leg_count, station_on }

fn writers(found: [Thread], letter: Letter) -> List<Writer> {
  found.filter(it => it.letter == letter).flat_map(it => it.cards.map(card => card.writer))
}

test "a story comes a card at a time, with its two writers taking turns" {
  news = [1, 2, 3, 4].map(legs => writers(pouch(week_after(legs, [(:room, :loam)])), :room))
  expect news == [[:resident(:loam)], [:sender], [:resident(:loam)], []]
}

test "a letter that's passed on brings a card from both houses, and may begin a story" {
  week = week_after(3, [(:umbrella, :rudd)])
  expect writers(pouch(week), :umbrella) == [:resident(:rudd), :resident(:edith)]
  expect thread_of(week, :umbrella)?.story() == :wrong_umbrella
}

test "a returned letter keeps one thread through its second delivery" {
  week = week_after(4, [(:room, :samuel)])
  expect writers(threads(week), :room) == [:resident(:samuel), :resident(:pike)]
  expect writers(pouch(week), :room) == [:resident(:pike)]
}

test "a story that begins with the last bag is told to its end" {
  week = replay(List.filled(14, Move.fling) + [:bag(:runaway, :rudd), :fling])
  [thread] = pouch(week) else panic("one letter was delivered")
  expect thread.cards.size == 4 and not thread.has_more_to_come
}

test "all sixteen stories fit in one week, and each card comes in just one pouch" {
  mistakes = every_mistake(:october)
  var carried = 0
  for legs in 0..=leg_count {
    carried += pouch(week_after(legs, mistakes)).sum(thread => thread.cards.size)
  }

  told = threads(week_after(leg_count, mistakes))
  expect told.count(thread => thread.story() is not none) == 16

  // Five stories have four cards and eleven have three, and five letters get a proper reply.
  expect carried == 58 and told.sum(thread => thread.cards.size) == 58
}

fn cards_about(found: [Thread], letter: Letter) -> List<Postcard> {
  found.filter(it => it.letter == letter).flat_map(it => it.cards)
}

test "however the week goes, the album has just the cards that the pouches have brought" (
  whims: [Whim; 31],
) {
  expect_album_of_pouches(whims, [])
}

test "after any October, Christmas's album has just the cards that its pouches have brought" (
  whims: [Whim; 31],
) {
  expect_album_of_pouches(whims, careless_moves(leg_count, whims) + [:on_to_christmas])
}

fn expect_album_of_pouches(whims: [Whim], earlier: List<Move>) {
  var brought = List<Thread>()
  for legs in 0..=leg_count {
    week = replay(careless_moves(legs, whims, after: earlier))
    brought += pouch(week)
    album = threads(week)
    for letter in Letter.all {
      expect cards_about(album, letter) == cards_about(brought, letter)
    }

    if week.is_over() { expect not album.any(thread => thread.has_more_to_come) }
  }
}

test "whoever is sent Mr. Finch's letter, and whenever, he's advised just while there's a post" {
  story = each(Story.all.filter(it => it.kind == :courtship))
  for leg in story.letter.leg..leg_count {
    for reader in Person.all.filter(it => it.station == station_on(leg)) {
      flings = List.filled(leg_count, Move.fling)
      week = replay(flings[..leg] + [Move.bag(story.letter, reader)] + flings[leg..])
      [thread] = threads(week) else panic("one letter was delivered")
      if thread.story() != story { continue }

      expect thread.cards.size == if reader == story.stranger { 3 } else { 4 }
      expect thread.cards.any(card => urges_writing(card.words)) == (leg < 14)

      // The last pouch may come before any of the three endings.
      for card in cards_about(pouch(week), story.letter) {
        expect not urges_writing(card.words)
        expect not foretells_ending(card.words)
      }
    }
  }
}
