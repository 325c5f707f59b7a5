test "no letter names its recipient inside, or a stranger could never take it for their own" {
  letter = each(Letter.all)
  expect not message(letter).contains(letter.intended.surname)
}
