import ./glossary { affairs_in, clues_in_sighting, possible_denials }

test "the words of each sighting speak of its fact, and of no other" {
  for sighting in sightings {
    spoken = clues_in_sighting(sighting.words).map(clue => Fact.clue(clue))
      + affairs_in(sighting.words).map(affair => Fact.affair(affair))
    expect (sighting.words, spoken) == (sighting.words, [sighting.fact])
  }
}

test "a sighting says “his” or “her” as suits the person that it's filed under" {
  for sighting in sightings {
    words = " {sighting.words.lower_ascii()}"
    expect not words.contains(if sighting.person.is_woman() { " his " } else { " her " })
  }
}

test "no sighting denies its fact" {
  // Each of these has been read, and doesn't.
  expect sightings.flat_map(sighting => possible_denials(sighting.words)) == [
    "Airs her spare room every day, for nobody",
    "Has not spoken to his brother since 1897",
    "Says that a certain signalman never paid his fare",
    "Is one of the Bath Wards, and no relation of the others",
    "Nobody can read her prescriptions, including her",
  ]
}
