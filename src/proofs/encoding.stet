// How a board stands for a plan, and a position for a site.
part of search

spec fn bit_number(square: Square) -> Int { (square.row + 1) * 8 + square.column }

spec fn is_on_lot(lot: Lot, square: Square) -> Bool {
  0 <= square.column < lot.width and 0 <= square.row < lot.depth
}

spec fn with_bit(set: Squares, bit: Int) -> Squares {
  claim every k in 0..64 { has_bit(result, k) == (has_bit(set, k) or k == bit) }

  if 0 <= bit < 64 { set | (u64(1) <<% bit) } else { set }
}

spec fn bits(squares: [Square]) -> Squares {
  claim every k in 0..64 {
    has_bit(result, k) == any square in squares { bit_number(square) == k }
  }

  last = squares.last() else return 0
  with_bit(bits(squares[..squares.size - 1]), bit_number(last))
}

spec fn packed(sets: [Squares]) -> Position {
  claim every i in 0..8 {
    byte_at(result, i) == if i < sets.size { sets[i].trailing_zeros() } else { 0 }
  }

  last = sets.last() else return 0
  with_byte(packed(sets[..sets.size - 1]), sets.size - 1, last.trailing_zeros())
}

spec fn shape_of(set: Squares) -> Squares {
  if set == 0 { 0 } else { set >> set.trailing_zeros() }
}

spec fn fits_a_board(site: Site) -> Bool {
  site.pieces.size <= 8 and every piece in site.pieces {
    piece.foundation.size > 0 and every square in piece.foundation { is_on_lot(site.lot, square) }
  }
}

// A board with too much ground or street would only propose slides that Site.slide refuses, so this
// just says that none is missing.
spec fn describes_lot(board: Board, lot: Lot) -> Bool {
  has_bit(board.doorstep, bit_number(lot.cottage) + 8) and every square: Square {
    if is_ground(lot, square) {
      has_bit(board.ground, bit_number(square))
        and (square.row != lot.depth - 1 or has_bit(board.street_edge, bit_number(square)))
    }
  }
}

spec fn describes(board: Board, site: Site) -> Bool {
  fits_a_board(site)
    and describes_lot(board, site.lot)
    and board.finished == packed(site.pieces.map(piece => bits(piece.foundation)))
    and board.shapes.size == site.pieces.size
    and every i, piece in site.pieces { board.shapes[i] == shape_of(bits(piece.foundation)) }
}
