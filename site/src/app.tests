import test_tabs { css, open_tab }
import ./views/player { open_after }

with test_tabs

test "the instructions open on the first visit, and after that only when asked for" {
  tab = open_tab("/")
  tab.click("To the sorting desk")
  tab.reload()
  expect not tab.is_visible("To the sorting desk")
  tab.click("How to play")
  expect tab.is_visible("To the sorting desk")
}

test "a save that can't be read starts a fresh week" {
  tab = open_after(5)
  tab.store(:local, "progress", `{"moves":[{"bag":["room","the King"]}]}`)
  tab.reload()
  expect tab.texts(css(".slotted")) == ["The widow", "Mr. Thrupp"]
}

test "the page survives someone who presses things at random" {
  set_time_limit(120s)
  tab = open_after(each(0, 8, 14))
  tab.run_random_steps(60)
}
