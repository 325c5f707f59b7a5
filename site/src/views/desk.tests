import test_tabs { css, role }
import ./player { bag_for, open_after }

with test_tabs

test "the first letter is on the desk, and another can be taken from its slot" {
  tab = open_after(0)
  expect tab.texts(css(".slotted"))
      == ["The widow near the mill, Nether Sallow", "Mr. Thrupp at the red door, Nether Sallow"]
    and tab.is_visible("To sort: 2")
  expect tab.texts(css(".address p")) == ["The widow", "near the mill", "Nether Sallow"]
  expect tab.is_visible(role(:img, "Postmarked Bath, 12 October 1908"))
  tab.click("Mr. Thrupp at the red door, Nether Sallow")
  expect tab.texts(css(".address p")) == ["Mr. Thrupp", "at the red door", "Nether Sallow"]
  expect tab.texts(css(".town")) == ["Y", "O", "R", "K"]
}

test "the lamp shows what a letter says, and the next letter starts face up" {
  tab = open_after(0)
  tab.click("Hold it to the lamp")
  expect tab.has_text(css(".message"), "somewhere that does not tick")
  expect tab.texts(css(".message footer")) == ["Mr. Edwin Moss"]
  tab.click("Mr. Thrupp at the red door, Nether Sallow")
  expect tab.count(css(".message")) == 0
}

test "once every letter is bagged, the desk says that it's time to fling" {
  tab = open_after(0)
  bag_for(tab, :pike)
  bag_for(tab, :josiah)
  expect tab.texts(css(".vacant"))[0] == "Everything is sorted. Fling the bag when you're ready."
}
