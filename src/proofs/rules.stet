// The search's copy of the rules allows every slide that the real ones do, so it misses no
// solution.
part of search

// A site that has a solution is in the survey, with a count that's no more than its length.
proof fn bounds_solutions(survey: Survey, site: Site) {
  require has_same_plan(site, survey.surveyed)
  claim every slides: List<Slide> {
    if is_solution(site, slides) { is_within(survey, site, slides.size) }
  }

  claim every sequence: Sequence {
    if is_solution(site, sequence.slides) { has_found(survey, site) }
  } by {
    bounds_solution(survey, site, sequence.slides)
  }
}

proof fn bounds_solution(survey: Survey, site: Site, slides: [Slide]) {
  require has_same_plan(site, survey.surveyed)
  claim if is_solution(site, slides) { is_within(survey, site, slides.size) }

  prove every end: Site {
    if leads_to(site, slides, end)
        and (every piece in end.pieces { piece.squares == piece.foundation }) {
      is_within(survey, site, slides.size)
    }
  } by {
    keeps_plan(site, slides, end)
    describes_same_plan(survey.board, survey.surveyed, end)
    prove end.pieces.map(piece => bits(piece.squares))
      == end.pieces.map(piece => bits(piece.foundation))
    traces_back(survey, site, slides, end, 0)
  }
}

spec fn is_within(survey: Survey, site: Site, count: Int) -> Bool {
  survey.slides_left.get(position_for(site)) is some(left) and left <= count
}

proof fn keeps_plan(start: Site, slides: [Slide], end: Site) {
  claim if leads_to(start, slides, end) { has_same_plan(end, start) }
  decreases slides.size

  if slides.last() is some(last) {
    prove every before: Site {
      if leads_to(start, slides[..slides.size - 1], before) and is_slide(before, last, end) {
        has_same_plan(end, start)
      }
    } by {
      keeps_plan(start, slides[..slides.size - 1], before)
    }
  }
}

// The survey has followed these slides backward, or found something as short.
proof fn traces_back(survey: Survey, start: Site, slides: [Slide], end: Site, count: Int) {
  require has_same_plan(end, survey.surveyed), is_within(survey, end, count)
  claim if leads_to(start, slides, end) { is_within(survey, start, count + slides.size) }
  decreases slides.size

  if slides.last() is some(last) {
    earlier = slides[..slides.size - 1]
    prove every before: Site {
      if leads_to(start, earlier, before) and is_slide(before, last, end) {
        is_within(survey, start, count + slides.size)
      }
    } by {
      can_go_back(before, last, end)
      misses_no_slide(survey.board, end, last.reversed(), before)
      describes_same_plan(survey.board, survey.surveyed, before)
      is_placed(survey.board, before, last.piece)
      prove is_within(survey, before, count + 1)
      traces_back(survey, start, earlier, before, count + 1)
    }
  }
}

// Like the search, this leaves out the rule that a bolted piece can't move.
proof fn misses_no_slide(board: Board, site: Site, slide: Slide, next: Site) {
  require describes(board, site), is_move(site, slide, next)
  claim allows(board, position_for(site), slide)
  claim after(board, position_for(site), slide) == position_for(next)

  from = site.pieces[slide.piece].squares
  to = next.pieces[slide.piece].squares
  prove is_ground(site.lot, from[0]) and is_ground(site.lot, to[0])
  prove slide.distance <= 7  // The piece starts and ends on the lot.
  prove every step in 0..slide.distance {
    allows_step(board, position_for(site), slide.piece, slide.direction, step)
  } by {
    misses_no_step(board, site, slide, step)
  }

  lands_in_place(board, site, slide, next)
}

proof fn describes_same_plan(board: Board, site: Site, other: Site) {
  require describes(board, site), has_same_plan(other, site)
  claim describes(board, other)

  prove other.pieces.map(piece => bits(piece.foundation))
    == site.pieces.map(piece => bits(piece.foundation))
}

proof fn misses_no_step(board: Board, site: Site, slide: Slide, step: Int) {
  require describes(board, site), slide.piece < site.pieces.size, 0 <= step < 7
  require has_room(site.lot, site.pieces, slide, step), can_step(site.lot, site.pieces, slide, step)
  claim allows_step(board, position_for(site), slide.piece, slide.direction, step)

  start = placed(board, position_for(site), slide.piece)
  room = room_for(board, position_for(site), slide.piece)
  from = stepped(start, slide.direction, step)
  to = stepped(start, slide.direction, step + 1)
  prove every k in 0..64 {
    if has_bit(to, k) { has_bit(room, k) }
  } by {
    is_covered(board, site, slide, step + 1, k)
    prove every square: Square {
      if covers(site.pieces, slide, step + 1, square) { has_bit(room, bit_number(square)) }
    } by {
      is_in_room(board, site, slide.piece, square)
    }
  }

  is_subset(to, room)
  free = room & ~(from | to)
  prove every path: List<Square> {
    if leads_out(site.lot, path) and stays_clear(site.pieces, slide, step, path) {
      not is_cut_off(board, free)
    }
  } by {
    prove every square in path { has_bit(free, bit_number(square)) } by {
      is_not_covered(board, site, slide, step, square)
      is_not_covered(board, site, slide, step + 1, square)
    }

    prove every inside: Squares { not shuts_in(board, free, inside) } by {
      if shuts_in(board, free, inside) {
        walks_inside(board, site.lot, free, inside, path, path.size - 1)
      }
    }
  }
}

// Ground that no other piece stands on is in a piece's room.
proof fn is_in_room(board: Board, site: Site, index: Int, square: Square) {
  require describes(board, site), 0 <= index < site.pieces.size
  require is_ground(site.lot, square), is_free_of_others(site.pieces, index, square)
  claim has_bit(room_for(board, position_for(site), index), bit_number(square))

  position = position_for(site)
  bit = bit_number(square)
  prove every other in 0..site.pieces.size {
    other == index or not has_bit(placed(board, position, other), bit)
  } by {
    is_placed(board, site, other)
  }

  has_occupant(board, position, site.pieces.size, bit)
}

proof fn has_occupant(board: Board, position: Position, count: Int, bit: Int) {
  claim if has_bit(occupied_by(board, position, count), bit) {
    any piece in 0..count { has_bit(placed(board, position, piece), bit) }
  }

  if count > 0 {
    has_occupant(board, position, count - 1, bit)
    combines(occupied_by(board, position, count - 1), placed(board, position, count - 1), bit)
  }
}

// Each bit of the sliding piece is a square that it covers.
proof fn is_covered(board: Board, site: Site, slide: Slide, steps: Int, bit: Int) {
  require describes(board, site), slide.piece < site.pieces.size, 0 <= steps <= 7

  spec start = placed(board, position_for(site), slide.piece)
  claim if has_bit(stepped(start, slide.direction, steps), bit) {
    any square: Square {
      covers(site.pieces, slide, steps, square) and bit_number(square) == bit
    }
  }

  is_placed(board, site, slide.piece)
  steps_bits(start, slide.direction, steps, bit)
  prove every from in site.pieces[slide.piece].squares {
    if bit_number(from) + bit_offset(slide.direction, steps) == bit {
      any square: Square {
        covers(site.pieces, slide, steps, square) and bit_number(square) == bit
      }
    }
  } by {
    prove is_ground(site.lot, from)
    prove is_steps_away(from, slide.direction, steps, steps_from(from, slide.direction, steps))
  }
}

// A piece that has room hasn't wrapped around, so its bits stand for no other squares.
proof fn is_not_covered(board: Board, site: Site, slide: Slide, steps: Int, square: Square) {
  require describes(board, site), slide.piece < site.pieces.size, 0 <= steps <= 7
  require has_room(site.lot, site.pieces, slide, steps)
  require is_ground(site.lot, square), not covers(site.pieces, slide, steps, square)

  spec start = placed(board, position_for(site), slide.piece)
  claim not has_bit(stepped(start, slide.direction, steps), bit_number(square))

  is_covered(board, site, slide, steps, bit_number(square))
}

// A walk across free squares can't leave the ones that shut her in.
proof fn walks_inside(
  board: Board,
  lot: Lot,
  free: Squares,
  inside: Squares,
  path: [Square],
  step: Int,
) {
  require describes_lot(board, lot), shuts_in(board, free, inside), leads_out(lot, path)
  require 0 <= step < path.size, every square in path { has_bit(free, bit_number(square)) }
  claim has_bit(inside, bit_number(path[step]))

  bit = bit_number(path[step])
  if step > 0 {
    walks_inside(board, lot, free, inside, path, step - 1)
    direction: Direction = if path[step].row < path[step - 1].row {
      :up
    } else if path[step].row > path[step - 1].row {
      :down
    } else if path[step].column < path[step - 1].column {
      :left
    } else {
      :right
    }

    steps_bit(inside, direction, bit)
  }
}

proof fn lands_in_place(board: Board, site: Site, slide: Slide, next: Site) {
  require describes(board, site), next.lot == site.lot
  require slide.piece < site.pieces.size, is_outcome(site.pieces, slide, next.pieces)
  claim after(board, position_for(site), slide) == position_for(next)

  from = site.pieces[slide.piece].squares
  to = next.pieces[slide.piece].squares
  offset = bit_offset(slide.direction, slide.distance)
  prove every i in 0..from.size {
    is_ground(site.lot, from[i])
      and is_ground(site.lot, to[i])
      and bit_number(to[i]) == bit_number(from[i]) + offset
  }

  is_placed(board, site, slide.piece)
  landed = stepped(bits(from), slide.direction, slide.distance)
  prove every k in 0..64 { has_bit(landed, k) == has_bit(bits(to), k) } by {
    steps_bits(bits(from), slide.direction, slide.distance, k)
  }

  same_bits(landed, bits(to))
  prove every i in 0..site.pieces.size {
    i == slide.piece or next.pieces[i].squares == site.pieces[i].squares
  }

  same_bytes(after(board, position_for(site), slide), position_for(next))
}
