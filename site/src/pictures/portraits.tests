import test_tabs { BrowserTab, css, role }
import ../views/player { call_on, open_after }

with test_tabs

// How far down the frame on someone's index card the middle of their face is, from 0 to 1.
fn depth_of_face(tab: BrowserTab, person: Person) -> F64 {
  call_on(tab, person)
  frame = tab.bounding_box(css(".person-card header svg"))
  face = tab.bounding_box(css(".person-card header .skin"))
  (face.y + face.height / 2.0 - frame.y) / frame.height
}

test "the tall sit high in their frames and the short sit low, so the Miss Wards can be told apart" {
  set_time_limit(120s)
  tab = open_after(2)
  depths = Person.all.map(person => depth_of_face(tab, person))
  expect depths.all(depth => 0.2 < depth < 0.8)
  expect Person.all.filter(person => depths[Int(person)] < 0.35) == [:constance, :fell]
  expect Person.all.filter(person => depths[Int(person)] > 0.65) == [:winnie, :edith]
}

test "a screen reader is told just what can be seen of how each sitter is placed" {
  set_time_limit(120s)
  tab = open_after(2)
  for person in Person.all {
    depth = depth_of_face(tab, person)
    place = if depth < 0.35 {
      "high in"
    } else if depth > 0.65 {
      "low in"
    } else {
      "in the middle of"
    }

    expect tab.is_visible(role(:img, "{person.short_name()} sits {place} the frame"))
  }
}
