test "the wrong widow answers, since she has a spare room too" {
  expect reaction(:room, :loam) == :answers
}

test "a letter that means nothing to its reader is returned" {
  expect reaction(:room, :josiah) == :returns
}

test "a letter that rings a bell goes to the nearest person it might concern" {
  expect reaction(:socks, :loam) == :passes_to(:pike)

  // The ferryman lives next door to the short Miss Ward, and three doors from the tall one.
  expect reaction(:umbrella, :rudd) == :passes_to(:edith)
  expect reaction(:umbrella, :bellini) == :passes_to(:constance)
}

test "nobody but the tall Miss Ward can accept the proposal" {
  expect Person.all.filter(person => reaction(:proposal, person) is :answers) == [:constance]
}
