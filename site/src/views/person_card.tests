import test_tabs { css }
import ./player { open_after }

with test_tabs

test "a house's card says who lives there and what's known of them" {
  tab = open_after(0)
  tab.click(css("#house-loam"))
  expect tab.texts(css(".person-card h2")) == ["Mrs. Ada Loam"]
  expect tab.texts(css(".person-card header p"))
    == ["widow, beekeeper", "green door, near the pond"]
  expect tab.texts(css(".notes li")) == ["Airs her spare room every day, for nobody."]
  tab.click(css("[role=tab]", text: "Wendmouth"))
  expect tab.count(css(".person-card")) == 0
}

test "a card is checked against the address only on request" {
  tab = open_after(0)
  tab.click(css("#house-loam"))
  expect not tab.is_visible(css(".comparison"))
  tab.click("Check against the address")
  expect tab.texts(css(".comparison li"))
    == ["“The widow” fits", "“near the mill” doesn't fit", "“Nether Sallow” fits"]
}

test "a pencilled note stays on its own card, even after a reload" {
  tab = open_after(0)
  tab.click(css("#house-loam"))
  tab.type("Your own note", "Lonely?")
  tab.click(css("#house-pike"))
  expect tab.value("Your own note") == ""
  tab.reload()
  tab.click(css("#house-loam"))
  expect tab.value("Your own note") == "Lonely?"
}

test "a card doesn't give away which Miss Ward is tall before the clerk has seen her" {
  tab = open_after(2)
  tab.click(css("#house-constance"))
  tab.click("Check against the address")
  expect tab.texts(css(".comparison li"))
    == ["“To the Tall” not known", "“Miss Ward” fits", "“Wendmouth” fits"]
}
