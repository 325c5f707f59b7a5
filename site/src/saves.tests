// What the browser keeps, and what happens when it can't.
import test_tabs { css }
import ./views/player { bag_for, contents_of, fling_bag, open_after, open_save }

with test_tabs

test "a reload while the bag is in the air loses nothing" {
  tab = open_after(1)
  bag_for(tab, :mudd)
  tab.click(css("#fling"))
  tab.reload()
  expect tab.texts(css("#bag-ambry .tag")) == ["Mr. Mudd"]
}

test "the game goes on when the browser can't save it" {
  tab = open_after(0)
  tab.set_storage_full(true)
  bag_for(tab, :pike)
  bag_for(tab, :josiah)
  expect tab.texts(css(".tag")) == ["Mrs. Pike", "Mr. J. Thrupp"]
  fling_bag(tab)
  expect tab.texts(css("cite")) == ["Mrs. Hannah Pike", "Mr. Josiah Thrupp"]
}

test "a save that can't be read starts a fresh week" {
  tab = open_after(5)
  tab.store(:local, "progress", `{"moves":[{"bag":["room","the King"]}]}`)
  tab.reload()
  expect tab.texts(css(".slotted"))
    == ["The widow near the mill, Nether Sallow", "Mr. Thrupp at the red door, Nether Sallow"]
}

test "a save with one unknown story loses its week and its stories, and its text is put aside" {
  save = `{"moves":["fling"],"earlier_stories":["cloth","nope"]}`
  tab = open_save(save)
  expect tab.texts(css(".date")) == ["Monday 12 October 1908"]
  expect tab.has_text(css("#fling"), "at Nether Sallow") and contents_of(tab) == []
  bag_for(tab, :pike)
  expect tab.stored(:local, "progress.unread") == save
}
