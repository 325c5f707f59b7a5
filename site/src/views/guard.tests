import test_tabs { css }
import ./player { IdleScroller, open_after }
import ./rack { RackScroller }

with test_tabs
with RackScroller = IdleScroller {}

test "the guard knows whether Mr. Finch still needs a push" {
  expect open_after(11).has_text(css(".guard"), "If nobody gives him a push today")
  expect open_after(11, [(:umbrella, :edith)]).has_text(css(".guard"), "Something's coming")
}

test "on Friday the guard knows which letter Mr. Finch has written" {
  expect open_after(14).has_text(css(".guard"), "Thin one from Finch")
  expect open_after(14, [(:regatta, :bellini)]).has_text(css(".guard"), "This is the one")
}
