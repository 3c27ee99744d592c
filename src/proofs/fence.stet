// The pieces stay inside the fence, so no shift loses a bit.
part of search

spec fn is_inside_fence(board: Board, position: Position) -> Bool {
  board.shapes.size <= 8 and board.ground & fence == 0 and every piece in 0..board.shapes.size {
    squares = placed(board, position, piece)
    first = byte_at(position, piece)
    first < 64 and squares >> first == board.shapes[piece] and squares != 0 and squares & fence == 0
  }
}

proof fn stays_inside_fence(board: Board, plan: Site, position: Position) {
  require describes(board, plan), is_real(plan, position)
  claim is_inside_fence(board, position)

  prove every site: Site {
    if has_same_plan(site, plan) and position_for(site) == position {
      is_inside_fence(board, position)
    }
  } by {
    describes_same_plan(board, plan, site)
    prove every piece in 0..board.shapes.size {
      squares = placed(board, position, piece)
      first = byte_at(position, piece)
      first < 64
        and squares >> first == board.shapes[piece]
        and squares != 0
        and squares & fence == 0
    } by {
      is_placed(board, site, piece)
      misses_fence(site.lot, bits(site.pieces[piece].squares))
    }
  }
}

proof fn misses_fence(lot: Lot, set: Squares) {
  require every bit in 0..64 {
    if has_bit(set, bit) { is_lot_bit(lot, bit) }
  }

  claim set & fence == 0
}

proof fn keeps_inside_fence(from: Squares, direction: Direction, room: Squares) {
  require from != 0, from & fence == 0, room & fence == 0, one_step(from, direction) & ~room == 0
  claim one_step(from, direction) != 0
  claim one_step(from, direction) & fence == 0
}
