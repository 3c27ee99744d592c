// The search's copy of the rules allows no slide that the real ones refuse.
part of search

// Like the search, this leaves out the rule that a bolted piece can't move.
proof fn allows_no_bad_slide(board: Board, site: Site, slide: Slide, steps: Int) {
  require describes(board, site), allows(board, position_for(site), slide)
  require 0 <= steps <= slide.distance
  claim has_room(site.lot, site.pieces, slide, steps) and steps < 7
  claim every step in 0..steps { can_step(site.lot, site.pieces, slide, step) }
  decreases steps

  if steps > 0 {
    allows_no_bad_slide(board, site, slide, steps - 1)
    allows_no_bad_step(board, site, slide, steps - 1)
    stays_near(site, slide, steps)
  }
}

// A piece that has room after so many steps hasn't gone further than the lot is wide.
proof fn stays_near(site: Site, slide: Slide, steps: Int) {
  require slide.piece < site.pieces.size, site.pieces[slide.piece].squares.size > 0
  require 0 <= steps <= 7, has_room(site.lot, site.pieces, slide, steps)
  claim steps < 7

  from = site.pieces[slide.piece].squares[0]
  prove covers(site.pieces, slide, steps, steps_from(from, slide.direction, steps))
}

proof fn allows_no_bad_step(board: Board, site: Site, slide: Slide, step: Int) {
  require describes(board, site), slide.piece < site.pieces.size, 0 <= step < 7
  require has_room(site.lot, site.pieces, slide, step)
  require allows_step(board, position_for(site), slide.piece, slide.direction, step)
  claim can_step(site.lot, site.pieces, slide, step)

  start = placed(board, position_for(site), slide.piece)
  room = room_for(board, position_for(site), slide.piece)
  from = stepped(start, slide.direction, step)
  to = stepped(start, slide.direction, step + 1)
  prove every square: Square {
    if covers(site.pieces, slide, step + 1, square) {
      is_ground(site.lot, square) and is_free_of_others(site.pieces, slide.piece, square)
    }
  } by {
    is_near_lot(site, slide, step, square)
    has_its_bit(board, site, slide, step + 1, square)
    room_is_free(board, site, slide.piece, square)
  }

  free = room & ~(from | to)
  prove every bit in 0..64 {
    if has_bit(free, bit) { has_bit(board.ground, bit) }
  } by {
    room_is_ground(board, site, slide.piece, bit)
  }

  is_subset(free, board.ground)
  stands_on_doorstep(board, site.lot, free)
  finds_way_out(board, site.lot, free, board.doorstep & free, 1)
  prove every path: List<Square> {
    if leads_out(site.lot, path) and stays_on(free, path) {
      stays_clear(site.pieces, slide, step, path)
    }
  } by {
    prove every square in path {
      is_free_of_others(site.pieces, slide.piece, square)
        and not covers(site.pieces, slide, step, square)
        and not covers(site.pieces, slide, step + 1, square)
    } by {
      has_its_bit(board, site, slide, step, square)
      has_its_bit(board, site, slide, step + 1, square)
    }
  }
}

// One step takes a piece no further than the fence, where a bit still stands for just one square.
proof fn is_near_lot(site: Site, slide: Slide, step: Int, square: Square) {
  require 0 <= step < 7, has_room(site.lot, site.pieces, slide, step)
  require covers(site.pieces, slide, step + 1, square)
  claim -1 <= square.column <= 7 and 0 <= bit_number(square) < 64

  prove every from in site.pieces[slide.piece].squares {
    if is_steps_away(from, slide.direction, step + 1, square) {
      -1 <= square.column <= 7 and 0 <= bit_number(square) < 64
    }
  } by {
    prove is_ground(site.lot, from)
    before = steps_from(from, slide.direction, step)
    prove covers(site.pieces, slide, step, before)
    prove is_ground(site.lot, before)
  }
}

// Each square that the sliding piece covers is among its bits.
proof fn has_its_bit(board: Board, site: Site, slide: Slide, steps: Int, square: Square) {
  require describes(board, site), slide.piece < site.pieces.size, steps >= 0
  require 0 <= bit_number(square) < 64

  spec start = placed(board, position_for(site), slide.piece)
  claim if covers(site.pieces, slide, steps, square) {
    has_bit(stepped(start, slide.direction, steps), bit_number(square))
  }

  is_placed(board, site, slide.piece)
  steps_bits(start, slide.direction, steps, bit_number(square))
  prove every from in site.pieces[slide.piece].squares {
    if is_steps_away(from, slide.direction, steps, square) {
      has_bit(start, bit_number(square) - bit_offset(slide.direction, steps))
    }
  } by {
    prove is_ground(site.lot, from)
  }
}

proof fn room_is_ground(board: Board, site: Site, index: Int, bit: Int) {
  require describes(board, site), 0 <= index < site.pieces.size
  require has_bit(room_for(board, position_for(site), index), bit)
  claim has_bit(board.ground, bit)

  is_placed(board, site, index)
}

proof fn room_is_free(board: Board, site: Site, index: Int, square: Square) {
  require describes(board, site), 0 <= index < site.pieces.size, -1 <= square.column <= 7
  require has_bit(room_for(board, position_for(site), index), bit_number(square))
  claim is_ground(site.lot, square) and is_free_of_others(site.pieces, index, square)

  position = position_for(site)
  bit = bit_number(square)
  occupied = occupied_by(board, position, site.pieces.size)
  room_is_ground(board, site, index, bit)
  prove is_ground(site.lot, square)
  is_placed(board, site, index)
  combines(board.ground & ~occupied, placed(board, position, index), bit)
  prove every other in 0..site.pieces.size {
    if site.pieces[other].squares.has(square) { has_bit(occupied, bit) }
  } by {
    is_placed(board, site, other)
    occupies(board, position, site.pieces.size, other, bit)
  }
}

proof fn occupies(board: Board, position: Position, count: Int, piece: Int, bit: Int) {
  require 0 <= piece < count, has_bit(placed(board, position, piece), bit)
  claim has_bit(occupied_by(board, position, count), bit)

  if piece < count - 1 { occupies(board, position, count - 1, piece, bit) }
  combines(occupied_by(board, position, count - 1), placed(board, position, count - 1), bit)
}

spec fn stays_on(free: Squares, path: [Square]) -> Bool {
  every square in path { has_bit(free, bit_number(square)) }
}

spec fn is_walk_to(lot: Lot, free: Squares, bit: Int, path: [Square]) -> Bool {
  starts_at_door(lot, path) and stays_on(free, path) and bit_number(path[path.size - 1]) == bit
}

// She can walk to this bit's square by a path of at most so many squares.
spec fn can_walk_to(lot: Lot, free: Squares, bit: Int, length: Int) -> Bool {
  any path: List<Square> { is_walk_to(lot, free, bit, path) and path.size <= length }
}

// If she isn't shut in, the squares that she can reach keep growing until they touch the street.
proof fn finds_way_out(board: Board, lot: Lot, free: Squares, reached: Squares, length: Int) {
  require describes_lot(board, lot), not is_cut_off(board, free), free & ~board.ground == 0
  require board.doorstep & free & ~reached == 0, 0 <= length <= count_ones(reached, 64) + 1
  require every bit in 0..64 {
    if has_bit(reached, bit) { can_walk_to(lot, free, bit, length) }
  }

  claim any path: List<Square> { leads_out(lot, path) and stays_on(free, path) }
  decreases 64 - count_ones(reached, 64)

  if reached & board.street_edge != 0 {
    last = (reached & board.street_edge).trailing_zeros()
    prove can_walk_to(lot, free, last, length)
  } else {
    prove not shuts_in(board, free, reached)
    direction: Direction = if one_step(reached, :up) & free & ~reached != 0 {
      :up
    } else if one_step(reached, :down) & free & ~reached != 0 {
      :down
    } else if one_step(reached, :left) & free & ~reached != 0 {
      :left
    } else {
      :right
    }

    further = one_step(reached, direction) & free
    prove every bit in 0..64 {
      if has_bit(reached | further, bit) { can_walk_to(lot, free, bit, length + 1) }
    } by {
      if not has_bit(reached, bit) { walks_on(lot, free, bit, direction, length) }
    }

    // Each round adds a square, so her walk is found within 64 of them.
    counts_more(reached, further, (further & ~reached).trailing_zeros(), 64)
    finds_way_out(board, lot, free, reached | further, length + 1)
  }
}

proof fn stands_on_doorstep(board: Board, lot: Lot, free: Squares) {
  require describes_lot(board, lot)
  claim every bit in 0..64 {
    if has_bit(board.doorstep & free, bit) { can_walk_to(lot, free, bit, 1) }
  } by {
    path: List<Square> = [steps_from(lot.cottage, :down, 1)]
    prove is_walk_to(lot, free, bit, path)
  }
}

proof fn walks_on(lot: Lot, free: Squares, bit: Int, direction: Direction, length: Int) {
  require length <= 65, can_walk_to(lot, free, bit - bit_offset(direction, 1), length)
  require has_bit(free, bit), is_lot_bit(lot, bit), bit != bit_number(lot.cottage)
  claim can_walk_to(lot, free, bit, length + 1)

  prove every path: List<Square> {
    if is_walk_to(lot, free, bit - bit_offset(direction, 1), path) and path.size <= length {
      can_walk_to(lot, free, bit, length + 1)
    }
  } by {
    next = steps_from(path[path.size - 1], direction, 1)
    prove is_walk_to(lot, free, bit, path + [next])
  }
}
