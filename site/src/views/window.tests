import test_tabs { BrowserTab, css, role, wait }
import ../rules/clerk { christmas_moves, moves_for }
import ./player { look_at, open_after, open_with }

with test_tabs

test "the window shows each village's houses from west to east" {
  tab = open_after(0)
  expect tab.texts(css(".nameplate"))
    == ["Mrs. Pike", "Mr. J. Thrupp", "Miss D. Ward", "Mr. S. Thrupp", "Mrs. Loam", "Mr. Finch"]
  tab.click(role(:tab, "Wendmouth"))
  expect tab.texts(css(".nameplate"))
    == ["Miss E. Ward", "Capt. Rudd", "Mrs. Sprat", "Mr. Bellini", "Miss C. Ward", "Capt. Fell"]
  expect tab.is_visible("Miss Constance Ward, blue door, near the lighthouse")
}

fn paints_in(tab: BrowserTab, station: Station) -> List<Text> {
  residents(station).map(person => tab.attribute(css("#house-{person.name} .door"), "fill") else "")
}

test "every door is the color that an address would call it" {
  (red, green, blue, yellow, black) = ("#c8281e", "#1f8a3e", "#2563c9", "#f7c915", "#17151a")
  tab = open_after(0)
  expect paints_in(tab, :sallow) == [blue, red, green, black, green, yellow]
  tab.click(role(:tab, "Cold Ambry"))
  expect paints_in(tab, :ambry) == [black, green, yellow, blue, red, blue]
  tab.click(role(:tab, "Wendmouth"))
  expect paints_in(tab, :wendmouth) == [yellow, green, red, black, blue, red]
}

test "a house is drawn beside a landmark just when an address would call it near" {
  tab = open_after(0)
  for station in Station.all {
    look_at(tab, station)
    wait(1s)
    for landmark in [station.west_end, station.east_end] {
      drawn = tab.bounding_box(role(:img, "The {landmark.name}"))
      for person in residents(station) {
        house = tab.bounding_box(css("#house-{person.name}"))
        gap = (house.x + house.width / 2.0 - drawn.x - drawn.width / 2.0).abs()
        expect (gap < house.width * 1.5) == (person.landmark() == landmark)
      }
    }
  }
}

test "each landmark is a picture of what it's called" {
  tab = open_after(0)
  expect tab.count(css(".west [aria-label='The mill'] .sails")) == 1
  expect tab.count(css(".east [aria-label='The pond'] .duck")) == 2
  tab.click(role(:tab, "Cold Ambry"))
  expect tab.count(css(".west [aria-label='The church'] .slate")) == 4
  expect tab.count(css(".east [aria-label='The oak'] .russet")) == 2
  tab.click(role(:tab, "Wendmouth"))
  expect tab.count(css(".west [aria-label='The bandstand'] .ironwork")) == 1
  expect tab.count(css(".east [aria-label='The lighthouse'] .lamp")) == 1
}

test "the train stays at its own station while the clerk looks at another" {
  tab = open_after(1)
  tab.click(role(:tab, "Wendmouth"))
  expect tab.texts(css("[role=tab]:has(.train)")) == ["Cold Ambry"]
}

test "at Christmas snow lies on every roof and landmark, and the doors are the same colors" {
  station = each(Station.all)
  views = [moves_for(0), christmas_moves(moves_for(15), 0)].map(moves => {
    tab = open_with(moves)
    look_at(tab, station)
    snow = [css(".house .snow"), css(".landmark .snow"), role(:img, "Falling snow")]
    (snow.map(target => Int(tab.count(target))), paints_in(tab, station))
  })

  expect views[0].0 == [0, 0, 0] and views[1].0 == [6, 2, 1] and views[0].1 == views[1].1
}

test "a screen reader is told how many letters each house has kept" {
  tab = open_after(4)
  look_at(tab, :sallow)
  told = [Person.pike, Person.josiah, Person.loam].map(
    person => tab.attribute(css("#house-{person.name}"), "aria-description") else ""
  )
  expect told == ["Has kept 2 letters", "Has kept 1 letter", "Has kept 0 letters"]
}
