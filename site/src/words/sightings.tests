import ./glossary { affairs_in, clues_in_sighting }

test "the words of each sighting speak of its fact, and of no other" {
  for sighting in sightings {
    spoken = clues_in_sighting(sighting.words).map(clue => Fact.clue(clue))
      + affairs_in(sighting.words).map(affair => Fact.affair(affair))
    expect (sighting.words, spoken) == (sighting.words, [sighting.fact])
  }
}

test "a sighting says “his” or “her” as suits the person that it's filed under" {
  for sighting in sightings {
    words = " {sighting.words.lower_ascii()}"
    expect not words.contains(if sighting.person.is_woman() { " his " } else { " her " })
  }
}
