import ./glossary { affairs_in, possible_denials }

test "no letter names its recipient inside, or a stranger could never take it for their own" {
  letter = each(Letter.all)
  expect not message(letter).contains(letter.intended.surname)
}

test "each letter speaks of its own subject, and of no other" {
  letter = each(Letter.all)
  expect affairs_in(message(letter)) == [letter.subject]
}

test "the letters that can encourage Mr. Finch are those that he signs, and are posted at home" {
  letter = each(Letter.all)
  expect letter.is_from_finch() == (sender(letter).name == "Mr. Albert Finch")
  expect letter.is_from_finch() == (letter.postmark == :sallow)
}

test "no letter denies its subject" {
  // Each of these has been read, and doesn't.
  expect Letter.all.flat_map(letter => possible_denials(message(letter))) == [
    "If anybody at home is knitting I would not say no",
    "I have something most particular to say, and can put it off no longer",
    "They tell me that no man living knows more about the hind legs of a horse",
    "I now learn from a London man that there was nothing the matter with me",
  ]
}
