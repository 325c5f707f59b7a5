import ./glossary { affairs_in }

test "no letter names its recipient inside, or a stranger could never take it for their own" {
  letter = each(Letter.all)
  expect not message(letter).contains(letter.intended.surname)
}

test "each letter speaks of its own subject, and of no other" {
  letter = each(Letter.all)
  expect affairs_in(message(letter)) == [letter.subject]
}

test "the letters that can encourage Mr. Finch are those that he signs, and are posted at home" {
  letter = each(Letter.all)
  expect letter.is_from_finch() == (sender(letter).name == "Mr. Albert Finch")
  expect letter.is_from_finch() == (letter.postmark == :sallow)
}
