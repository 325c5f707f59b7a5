import ./clerk { christmas_moves, moves_for }

test "starting Christmas again keeps all of October, even if a save tried to go on too soon" {
  october = [Move.on_to_christmas] + moves_for(15, [(:room, :loam)])
  moves = christmas_moves(october, each(0, 7, 15))
  expect rewind(moves, :christmas) == october + [Move.on_to_christmas]
  expect rewind(moves, :october) == []
}
