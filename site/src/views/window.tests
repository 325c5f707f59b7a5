import test_tabs { css, role, wait }
import ./player { open_after }

with test_tabs

test "the window shows each village's houses from west to east" {
  tab = open_after(0)
  expect tab.texts(css(".nameplate"))
    == ["Mrs. Pike", "Mr. J. Thrupp", "Miss D. Ward", "Mr. S. Thrupp", "Mrs. Loam", "Mr. Finch"]
  tab.click(role(:tab, "Wendmouth"))
  expect tab.texts(css(".nameplate"))
    == ["Miss E. Ward", "Capt. Rudd", "Mrs. Sprat", "Mr. Bellini", "Miss C. Ward", "Capt. Fell"]
  expect tab.is_visible("Miss Constance Ward, blue door, near the lighthouse")
}

test "the doors are painted blue, red, green, black, green and yellow" {
  tab = open_after(0)
  paints = residents(:sallow)
    .map(person => tab.attribute(css("#house-{person.name} .door"), "fill") else "")
  expect paints == ["#2563c9", "#c8281e", "#1f8a3e", "#17151a", "#1f8a3e", "#f7c915"]
}

test "a house is drawn beside a landmark just when an address would call it near" {
  tab = open_after(0)
  for station in Station.all {
    tab.click(css("[role=tab]", text: station.label))
    wait(1s)
    for landmark in [station.west_end, station.east_end] {
      drawn = tab.bounding_box(role(:img, "The {landmark.name}"))
      for person in residents(station) {
        house = tab.bounding_box(css("#house-{person.name}"))
        gap = (house.x + house.width / 2.0 - drawn.x - drawn.width / 2.0).abs()
        expect (gap < house.width * 1.5) == (person.landmark() == landmark)
      }
    }
  }
}
