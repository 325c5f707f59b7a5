import test_tabs { css, role }
import ../rules/moves { Move }
import ./player { call_on, check_against, look_at, open_after, open_with }

with test_tabs

test "a house's card says who lives there and what's known of them" {
  tab = open_after(0)
  tab.click(css("#house-loam"))
  expect tab.texts(css(".person-card h2")) == ["Mrs. Ada Loam"]
  expect tab.texts(css(".person-card header p"))
    == ["widow, beekeeper", "green door, near the pond"]
  expect tab.texts(css(".notes li")) == ["Airs her spare room every day, for nobody."]
  look_at(tab, :wendmouth)
  expect tab.count(css(".person-card")) == 0
}

test "a card is checked against the address only on request" {
  tab = open_after(0)
  tab.click(css("#house-loam"))
  expect not tab.is_visible(css(".comparison"))
  expect check_against(tab)
    == ["“The widow” fits", "“near the mill” doesn't fit", "“Nether Sallow” fits"]
}

test "a pencilled note stays on its own card, even after a reload" {
  tab = open_after(0)
  tab.click(css("#house-loam"))
  tab.type("Your own note", "Lonely?")
  tab.click(css("#house-pike"))
  expect tab.value("Your own note") == ""
  tab.reload()
  tab.click(css("#house-loam"))
  expect tab.value("Your own note") == "Lonely?"
}

test "a card doesn't give away which Miss Ward is tall before the clerk has seen her" {
  tab = open_after(2)
  tab.click(css("#house-constance"))
  expect check_against(tab) == ["“To the Tall” not known", "“Miss Ward” fits", "“Wendmouth” fits"]
}

test "a screen reader is told how each Miss Ward sits in her frame, and the check is still in doubt" {
  tab = open_after(2)
  call_on(tab, :constance)
  expect tab.is_visible(role(:img, "Miss C. Ward sits high in the frame"))
  expect tab.count(css(".notes li")) == 0
  expect check_against(tab)[0] == "“To the Tall” not known"

  call_on(tab, :edith)
  expect tab.is_visible(role(:img, "Miss E. Ward sits low in the frame"))
  expect check_against(tab)[0] == "“To the Tall” not known"

  call_on(tab, :sprat)
  expect tab.is_visible(role(:img, "Mrs. Sprat sits in the middle of the frame"))
}

test "every card gives the trade, door and landmark that addresses go by" {
  set_time_limit(120s)
  tab = open_after(0)
  cards = Person.all.map(person => {
    call_on(tab, person)
    tab.texts(css(".person-card header div > *")).join(" / ")
  })

  expect cards == [
    "Mrs. Hannah Pike / widow, laundress / blue door, near the mill",
    "Mr. Josiah Thrupp / miller / red door, near the mill",
    "Miss Dora Ward / schoolmistress / green door, in the High Street",
    "Mr. Samuel Thrupp / blacksmith / black door, in the High Street",
    "Mrs. Ada Loam / widow, beekeeper / green door, near the pond",
    "Mr. Albert Finch / signalman / yellow door, near the pond",
    "Rev. Septimus Gale / vicar / black door, near the church",
    "Mr. Obadiah Mudd / gravedigger / green door, near the church",
    "Mrs. Gwen Bunce / baker / yellow door, in the High Street",
    "Dr. Marian Crake / physician / blue door, in the High Street",
    "Col. Hector Blount / Army, retired / red door, near the oak",
    "Miss Winnie Tapp / scholar, aged 9 / blue door, near the oak",
    "Miss Edith Ward / piano teacher / yellow door, near the bandstand",
    "Capt. Elias Rudd / ferryman / green door, near the bandstand",
    "Mrs. Olive Sprat / widow, fishmonger / red door, in the High Street",
    "Mr. Luca Bellini / photographer / black door, in the High Street",
    "Miss Constance Ward / librarian / blue door, near the lighthouse",
    "Capt. Noah Fell / harbour pilot / red door, near the lighthouse",
  ]
}

test "a card's check uses what has been noted since the letter came aboard" {
  tab = open_with(List.filled(3, Move.fling))
  tab.click("To the Tall Miss Ward, Wendmouth")
  call_on(tab, :constance)
  expect check_against(tab)[0] == "“To the Tall” fits"
}

test "a line that fits gets a tick, and one that doesn't gets a cross" {
  (tick, cross) = ("M20 6 9 17l-5-5", "M18 6 6 18M6 6l12 12")
  tab = open_after(0)
  call_on(tab, :loam)
  tab.click("Check against the address")
  expect tab.attribute(css(".comparison li:nth-child(1) path"), "d") == tick
  expect tab.attribute(css(".comparison li:nth-child(2) path"), "d") == cross
}
