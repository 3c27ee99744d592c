const small_lot = Lot { width: 3, depth: 4, cottage: Square { column: 1, row: 0 } }

fn squares(pairs: [(Int, Int)]) -> List<Square> {
  pairs.map(((column, row)) => Square { column, row })
}

test "she walks straight out of an empty lot" {
  expect small_lot.way_out([]) == squares([(1, 1), (1, 2), (1, 3)])
}

test "she walks around what's in her way" {
  expect small_lot.way_out(squares([(0, 2), (1, 2)])) == squares([(1, 1), (2, 1), (2, 2), (2, 3)])
}

test "she walks behind the cottage if she has to" {
  lot = Lot { width: 5, depth: 4, cottage: Square { column: 1, row: 1 } }
  path = lot.way_out(squares([(0, 3), (1, 3), (2, 2)])) else panic("there's a way around")
  expect path.has(Square { column: 1, row: 0 }) and path.size == 10
}

test "a blocked doorstep, a wall or a diagonal gap cuts her off" {
  expect small_lot.way_out(squares([(1, 1)])) is none
  expect small_lot.way_out(squares([(0, 3), (1, 3), (2, 3)])) is none
  expect small_lot.way_out(squares([(0, 2), (1, 2), (2, 1)])) is none
}
