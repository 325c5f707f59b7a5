import test_tabs { css }
import ../rules/clerk { christmas_moves, keeping, october_for }
import ../rules/legacy { Errand }
import ../views/player { open_with }

with test_tabs

test "each of Christmas's endings has its own picture, which is drawn as it's described" {
  (errand, is_delivered, words, parts) = each(
    (Errand.licence, true, "Bride and groom outside the church", ".veil, .lit"),
    (Errand.licence, false, "waiting outside a dark church", ".stone"),
    (Errand.dead_letter, true, "under one umbrella in the snow", ".glint"),
    (Errand.dead_letter, false, "Miss Ward alone in the snow", ".glint"),
    (Errand.leap_year, true, "on one knee before Mr. Finch", "[fill='#4fe08a']"),
    (Errand.leap_year, false, "Mr. Finch alone with the umbrella", "[fill='#ff4a3a']"),
  )
  moves = christmas_moves(october_for(errand), 15)
  tab = open_with(if is_delivered { moves } else { keeping([errand.letter], moves) })
  expect tab.name_of(css(".ending > svg")).contains(words)
  expect tab.count(css(".ending > svg :is({parts})")) > 0
  expect tab.count(css(".flakes")) == 1 and tab.count(css(".rain")) == 0
  expect tab.count(css(".veil")) == Int(errand == :licence and is_delivered)

  // The sun comes out only for a happy ending, and the umbrella is wherever Mr. Finch is.
  expect tab.count(css(".ending > svg > circle")) == Int(is_delivered)
  expect tab.count(css(".umbrella")) == Int(is_delivered or errand != :dead_letter)
}
