import test_tabs { css, role }
import ../rules/clerk { christmas_moves, moves_for }
import ./player { IdleScroller, call_on, in_open_entry, look_at, open_after, open_entry, open_with }
import ./rack { RackScroller }

with test_tabs
with RackScroller = IdleScroller {}

test "the notes begin with the coming village, and the newest are marked" {
  tab = open_after(1)
  tab.click("Notes")
  expect tab.texts(css(".books h2")) == ["Cold Ambry", "Nether Sallow", "Wendmouth"]
  expect tab.texts(css("#notes-on-josiah mark")) == [
    "Whistles so loudly that our driver answered.",
    "Answers to “Mr. Thrupp at the red door, Nether Sallow”.",
  ]
  expect tab.count(css("#notes-on-loam li")) == 1 and tab.count(css("#notes-on-loam mark")) == 0
  expect tab.count(css("#notes-on-constance")) == 0
}

test "the notes follow the window, but not while a name of theirs has turned it" {
  tab = open_after(1)
  tab.click("Notes")
  tab.click(css("#notes-on-edith .link"))
  expect tab.texts(css(".books h2")) == ["Cold Ambry", "Nether Sallow", "Wendmouth"]
  tab.click(css("#house-fell"))
  expect tab.texts(css(".books h2")) == ["Cold Ambry", "Nether Sallow", "Wendmouth"]
  look_at(tab, :sallow)
  expect tab.texts(css(".books h2")) == ["Nether Sallow", "Cold Ambry", "Wendmouth"]

  tab.click("Directory")
  tab.click("Sprat, Mrs. Olive")
  tab.click("Notes")
  expect tab.texts(css(".books h2")) == ["Wendmouth", "Nether Sallow", "Cold Ambry"]
  tab.click("Bag it for Mrs. Sprat")
  expect tab.texts(css(".books h2")) == ["Cold Ambry", "Nether Sallow", "Wendmouth"]
}

test "October's notes can still be read, and only Christmas's newest are marked" {
  tab = open_with(christmas_moves(moves_for(15), 1))
  tab.click("Notes")
  expect tab.texts(css("#notes-on-dora li")) == [
    "Raced us to the crossing on her bicycle, and won.",
    "Has invited the Palace to the school prize day.",
    "Is one of the Bath Wards, and no relation of the others.",
    "Answers to “The young lady on the bicycle”.",
    "Skates round the pond backward, calling the register.",
  ]
  expect tab.count(css("#notes-on-dora .earlier")) == 4
  expect tab.texts(css("#notes-on-dora mark"))
    == ["Skates round the pond backward, calling the register."]
}

test "Percy writes to his godmother, so the notes are right that her sister isn't meant" {
  tab = open_after(5)
  expect tab.texts(css(".slotted"))[0] == "My Godmother Miss Ward"
  expect tab.is_visible(role(:img, "Postmarked Leeds, 13 October 1908"))
  tab.click("Notes")
  expect tab.texts(css("#notes-on-edith li")).has("Posts scales to a godson in Leeds.")

  returned = open_after(9, [(:runaway, :constance)])
  returned.click("Notes")
  expect returned.texts(css("#notes-on-constance li")).has("Is not “My Godmother Miss Ward”.")

  delivered = open_after(6)
  open_entry(delivered, "“My Godmother Miss Ward”")
  expect in_open_entry(delivered, ".words")
    == ["No, Percy. I have told your mother. Practise your scales."]

  answered = open_after(9, [(:runaway, :rudd)])
  open_entry(answered, "Navigation for Beginners")
  expect in_open_entry(answered, ".words")[2].ends_with("Bring your godmother.")
}

test "a pencilled note of nothing but spaces gives nobody an entry in the notes" {
  tab = open_after(0)
  tab.click("Notes")
  call_on(tab, :pike)
  tab.type("Your own note", "   ")
  expect tab.count(css("#notes-on-pike")) == 0
  tab.type("Your own note", "Starch")
  expect tab.texts(css("#notes-on-pike li")) == ["Starch"]
}

test "a card and the notes have just the first 200 letters of a longer pencilled note" {
  tab = open_after(0)
  tab.click("Notes")
  call_on(tab, :finch)
  first = "signalling".repeat(20)
  tab.paste("Your own note", first + "x".repeat(50))
  expect tab.value("Your own note") == first
  expect tab.texts(css("#notes-on-finch li")) == [first]
}
