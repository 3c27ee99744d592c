// The pieces stay inside the fence, so no shift loses a bit.
part of search

spec fn is_inside_fence(board: Board, position: Position) -> Bool {
  board.shapes.size <= 8 and board.ground & fence == 0 and every piece in 0..board.shapes.size {
    squares = placed(board, position, piece)
    first = byte_at(position, piece)
    first < 64 and squares >> first == board.shapes[piece] and squares != 0 and squares & fence == 0
  }
}

proof fn stays_inside_fence(board: Board, plan: Site, position: Position) {
  require describes(board, plan), is_real(plan, position)
  claim is_inside_fence(board, position)

  prove every bit in 0..64 {
    if has_bit(board.ground, bit) { is_lot_bit(plan.lot, bit) }
  }

  misses_fence(plan.lot, board.ground)
  prove every site: Site {
    if has_same_plan(site, plan) and position_for(site) == position {
      is_inside_fence(board, position)
    }
  } by {
    describes_same_plan(board, plan, site)
    prove every piece in 0..board.shapes.size {
      squares = placed(board, position, piece)
      first = byte_at(position, piece)
      first < 64
        and squares >> first == board.shapes[piece]
        and squares != 0
        and squares & fence == 0
    } by {
      is_placed(board, site, piece)
      misses_fence(site.lot, bits(site.pieces[piece].squares))
    }
  }
}

proof fn misses_fence(lot: Lot, set: Squares) {
  require every bit in 0..64 {
    if has_bit(set, bit) { is_lot_bit(lot, bit) }
  }

  claim set & fence == 0

  prove every bit in 0..64 {
    if has_bit(set, bit) { has_bit(~fence, bit) }
  } by {
    prove if 8 <= bit < 56 and bit % 8 < 7 { has_bit(~fence, bit) } by { cases bit }
  }

  is_subset(set, ~fence)
}

// So a slide's distance can't overflow.
proof fn leaves_the_board(set: Squares, direction: Direction, steps: Int) {
  require steps >= 0, stepped(set, direction, steps) != 0
  claim steps < 64

  finds_first_bit(stepped(set, direction, steps))
  steps_bits(set, direction, steps, stepped(set, direction, steps).trailing_zeros())
}

proof fn keeps_inside_fence(from: Squares, direction: Direction, room: Squares) {
  require from != 0, from & fence == 0, room & fence == 0, one_step(from, direction) & ~room == 0
  claim one_step(from, direction) != 0 by { cases direction }
  claim one_step(from, direction) & fence == 0
}

proof fn has_room_inside_fence(ground: Squares, occupied: Squares, start: Squares) {
  require ground & fence == 0, start & fence == 0
  claim ((ground & ~occupied) | start) & fence == 0
}
