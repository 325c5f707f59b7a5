import ../rules/clerk { christmas_moves, keeping, october_for }
import ../rules/moves { replay }

fn advice_after(legs: Int, errand: Errand, is_kept: Bool) -> Text {
  moves = christmas_moves(october_for(errand), legs)
  advice(replay(if is_kept { keeping([errand.letter], moves) } else { moves }))
}

test "the guard has something new to say on every run at Christmas" {
  (errand, is_kept) = (each(Errand.all), each(true, false))
  var said = Set<Text>()
  for leg in 0..15 {
    said.add(october_advice(leg, true))
    said.add(october_advice(leg, false))
  }

  in_october = said.size
  for leg in 0..15 { said.add(advice_after(leg, errand, is_kept)) }
  expect said.size == in_october + 15
}

test "the guard knows whether Christmas's first letter has been delivered, and when it's too late" {
  errand = each(Errand.all)
  expect advice_after(9, errand, true).contains("aboard since Monday")
  expect advice_after(9, errand, false).contains("mistletoe")
  expect advice_after(12, errand, true).contains("it's now") == (errand != :dead_letter)
  expect advice_after(14, errand, true).contains("at her gate") == (errand == :dead_letter)
  expect advice_after(14, errand, false).contains("got to the right door")
}
