test "everybody has a new way to return a letter at Christmas" {
  lines = Person.all.flat_map(
    person => [on_returning(:room, person), on_returning(:soles, person)].map(it => Text(it))
  )
  expect Set.of(lines).size == 36
}

test "Mr. Finch and Miss Ward know their own letters at Christmas" {
  expect on_returning(:dead_letter, :finch).starts_with("This is from me.")
  expect on_returning(:leap_year, :constance).starts_with("This is from me.")
  expect on_returning(:licence, :constance).contains("this is for Mr. Finch")
}
