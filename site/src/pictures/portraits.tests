import test_tabs { BrowserTab, css }
import ../views/player { call_on, open_after }

with test_tabs

// How far down the frame on someone's index card the middle of their face is, from 0 to 1.
fn depth_of_face(tab: BrowserTab, person: Person) -> F64 {
  call_on(tab, person)
  frame = tab.bounding_box(css(".person-card header svg"))
  face = tab.bounding_box(css(".person-card header .skin"))
  (face.y + face.height / 2.0 - frame.y) / frame.height
}

test "the tall sit high in their frames and the short sit low, so the Miss Wards can be told apart" {
  set_time_limit(120s)
  tab = open_after(2)
  depths = Person.all.map(person => depth_of_face(tab, person))
  expect depths.all(depth => 0.2 < depth < 0.8)
  expect Person.all.filter(person => depths[Int(person)] < 0.35) == [:constance, :fell]
  expect Person.all.filter(person => depths[Int(person)] > 0.65) == [:winnie, :edith]
}
