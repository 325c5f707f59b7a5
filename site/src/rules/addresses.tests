import ../words/glossary { clues_in_address }

expect written(:umbrella) == "To the Tall Miss Ward, Wendmouth"

fn described_by(part: Line) -> List<Person> { Person.all.filter(person => part.describes(person)) }

test "each line of an address leaves several people to choose from" {
  [tall, ward, _] = address(:umbrella) else panic("the address has three lines")
  expect described_by(tall) == [:constance, :fell]
  expect described_by(ward) == [:dora, :edith, :constance]
}

test "a letter to a relation or a godparent is postmarked where they have family or a godchild" {
  letter = each(Letter.all)
  for clue in address(letter).flat_map(part => part.clues) {
    if clue is :family_in(town) | :godchild_in(town) { expect town == letter.postmark }
  }
}

test "the words of each line say just the clues that are recorded beside them" {
  letter = each(Letter.all)
  for part in address(letter) {
    expect clues_in_address(part.words, letter.postmark) == part.clues
  }
}

test "two slots read alike only when their addresses do" {
  letter = each(Letter.all)
  for other in Letter.all {
    expect (written(letter) == written(other)) == (address(letter) == address(other))
  }
}
