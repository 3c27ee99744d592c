// How a board stands for a plan, and a position for a site.
part of search

spec fn bit_number(square: Square) -> Int { (square.row + 1) * 8 + square.column }

spec fn is_on_lot(lot: Lot, square: Square) -> Bool {
  0 <= square.column < lot.width and 0 <= square.row < lot.depth
}

spec fn with_bit(set: Squares, bit: Int) -> Squares {
  claim every k in 0..64 { has_bit(result, k) == (has_bit(set, k) or k == bit) }

  if 0 <= bit < 64 { set | (u64(1) <<% bit) } else { set }
}

spec fn bits(squares: [Square]) -> Squares {
  claim every k in 0..64 {
    has_bit(result, k) == any square in squares { bit_number(square) == k }
  }

  last = squares.last() else return 0
  with_bit(bits(squares[..squares.size - 1]), bit_number(last))
}

spec fn packed(sets: [Squares]) -> Position {
  claim every i in 0..8 {
    byte_at(result, i) == if i < sets.size { sets[i].trailing_zeros() } else { 0 }
  }

  last = sets.last() else return 0
  with_byte(packed(sets[..sets.size - 1]), sets.size - 1, last.trailing_zeros())
}

spec fn position_for(site: Site) -> Position {
  packed(site.pieces.map(piece => bits(piece.squares)))
}

spec fn fits_a_board(site: Site) -> Bool {
  site.pieces.size <= 8 and every piece in site.pieces {
    piece.foundation.size > 0 and every square in piece.foundation { is_on_lot(site.lot, square) }
  }
}

spec fn is_lot_bit(lot: Lot, bit: Int) -> Bool {
  8 <= bit < 8 * (lot.depth + 1) and bit % 8 < lot.width
}

spec fn describes_lot(board: Board, lot: Lot) -> Bool {
  every bit in 0..64 {
    has_bit(board.ground, bit) == (is_lot_bit(lot, bit) and bit != bit_number(lot.cottage))
      and has_bit(board.doorstep, bit) == (bit == bit_number(lot.cottage) + 8)
      and has_bit(board.street_edge, bit) == (is_lot_bit(lot, bit) and bit >= 8 * lot.depth)
  }
}

spec fn describes(board: Board, site: Site) -> Bool {
  fits_a_board(site)
    and describes_lot(board, site.lot)
    and board.finished == packed(site.pieces.map(piece => bits(piece.foundation)))
    and board.shapes.size == site.pieces.size
    and every i, piece in site.pieces { board.shapes[i] == shape_of(bits(piece.foundation)) }
}

// A position puts each piece on the squares that it has in the site, and knows if it's bolted.
proof fn is_placed(board: Board, site: Site, index: Int) {
  require describes(board, site), 0 <= index < site.pieces.size

  spec piece = site.pieces[index]
  claim placed(board, position_for(site), index) == bits(piece.squares)
  claim bits(piece.squares) != 0 and shape_of(bits(piece.squares)) == board.shapes[index]
  claim stands_at(board, position_for(site), index, piece)
  claim is_home(board, position_for(site), index) == (piece.squares == piece.foundation)

  prove has_its_shape(piece)
  offset = bit_number(piece.squares[0]) - bit_number(piece.foundation[0])
  prove every i in 0..piece.squares.size {
    is_on_lot(site.lot, piece.squares[i])
      and is_on_lot(site.lot, piece.foundation[i])
      and bit_number(piece.squares[i]) == bit_number(piece.foundation[i]) + offset
  }

  moves_bits(piece.foundation, offset, piece.squares)
  prove has_bit(bits(piece.foundation), bit_number(piece.foundation[0]))
  keeps_shape(bits(piece.foundation), offset, bits(piece.squares))
  prove byte_at(board.finished, index) == bits(piece.foundation).trailing_zeros()
}

proof fn moves_bits(from: [Square], offset: Int, to: [Square]) {
  require from.size == to.size,
    every i in 0..from.size {
      0 <= bit_number(from[i]) < 64
        and 0 <= bit_number(to[i]) < 64
        and bit_number(to[i]) == bit_number(from[i]) + offset
    }

  claim is_offset(bits(from), offset, bits(to))
}
