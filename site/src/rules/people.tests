expect Person.constance.full_name() == "Miss Constance Ward"
expect Person.constance.short_name() == "Miss C. Ward"
expect Person.pike.short_name() == "Mrs. Pike"
expect Person.pike.occupation() == "widow, laundress"
expect Person.bunce.occupation() == "baker"

test "each village fills its six plots, from west to east" {
  expect residents(each(Station.all)).map(person => Int(person.plot)) == [0, 1, 2, 3, 4, 5]
}

test "only the houses on either side of a landmark are near it" {
  landmarks = residents(:sallow).map(person => person.landmark()?.name else "")
  expect landmarks == ["mill", "mill", "", "", "pond", "pond"]
}
