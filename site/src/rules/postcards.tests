import ../words/glossary { looks_to_christmas }

test "whoever passes a letter on names the person who then answers it" {
  delivery = Delivery { letter: each(Letter.all), reader: :pike, leg: 0 }
  for reader in Person.all {
    passed = Delivery { ..delivery, reader }
    answerer = passed.answerer() else continue
    if answerer != reader {
      expect cards_from(passed)[0].words.contains(answerer.full_name())
    }
  }
}

test "no Christmas card looks forward to a day that the last bag would have passed" {
  for letter in Letter.all.filter(it => it.season == :christmas) {
    for reader in Person.all {
      cards = cards_from(Delivery { letter, reader, leg: last_leg })
      expect cards.map(card => card.words).filter(words => looks_to_christmas(words)) == []
    }
  }
}
