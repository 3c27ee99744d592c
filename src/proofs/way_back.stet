// Each position in a survey is that of a lawful site, and has a slide that leads nearer the finish.
part of search

// Some site with this plan has its pieces in this position.
spec fn is_real(plan: Site, position: Position) -> Bool {
  any site: Site { has_same_plan(site, plan) and position_for(site) == position }
}

// Some slide of a loose piece leads to a position that has so many slides left.
spec fn can_get_to(board: Board, map: Map<Position, Size>, position: Position, left: Int) -> Bool {
  any slide: Slide {
    allows(board, position, slide)
      and not is_home(board, position, slide.piece)
      and map.get(after(board, position, slide)) == left
  }
}

// The map has only real positions, and each can be finished in as many slides as it says.
spec fn is_sound(board: Board, plan: Site, map: Map<Position, Size>) -> Bool {
  every position, left in map {
    is_real(plan, position)
      and if left == 0 {
        position == board.finished
      } else {
        can_get_to(board, map, position, left - 1)
      }
  }
}

// A slide leads from the position to the earlier one, and doesn't end on the piece's foundation.
spec fn comes_before(board: Board, earlier: Position, position: Position) -> Bool {
  any slide: Slide {
    allows(board, position, slide)
      and after(board, position, slide) == earlier
      and not is_home(board, earlier, slide.piece)
  }
}

spec fn only_adds_earlier(
  board: Board,
  position: Position,
  old_map: Map<Position, Size>,
  map: Map<Position, Size>,
) -> Bool {
  every earlier, _ in map {
    old_map.has(earlier) or comes_before(board, earlier, position)
  }
}

proof fn starts_real(board: Board, finished: Site, plan: Site) {
  require describes(board, finished), has_same_plan(finished, plan)
  require every piece in finished.pieces { piece.squares == piece.foundation }
  claim is_real(plan, board.finished)

  prove finished.pieces.map(piece => bits(piece.squares))
    == finished.pieces.map(piece => bits(piece.foundation))
}

proof fn stays_sound(
  board: Board,
  plan: Site,
  position: Position,
  count: Int,
  old_map: Map<Position, Size>,
  map: Map<Position, Size>,
) {
  require describes(board, plan), is_sound(board, plan, old_map), old_map.get(position) == count - 1
  require every known, left in old_map { map.get(known) == left }
  require every known, left in map { old_map.get(known) == left or left == count }
  require only_adds_earlier(board, position, old_map, map)
  claim is_sound(board, plan, map)

  prove every known, left in map {
    is_real(plan, known)
      and if left == 0 { known == board.finished } else { can_get_to(board, map, known, left - 1) }
  } by {
    if not old_map.has(known) {
      prove every slide: Slide {
        if allows(board, position, slide)
            and after(board, position, slide) == known
            and not is_home(board, known, slide.piece) {
          is_real(plan, known) and can_get_to(board, map, known, count - 1)
        }
      } by {
        is_reversible(board, plan, position, slide)
      }
    }
  }
}

// A slide from a real position leads to another, and the board allows the slide back.
proof fn is_reversible(board: Board, plan: Site, position: Position, slide: Slide) {
  require describes(board, plan), is_real(plan, position), allows(board, position, slide)

  spec next = after(board, position, slide)
  spec goes_back = is_real(plan, next)
    and allows(board, next, slide.reversed())
    and after(board, next, slide.reversed()) == position
  claim goes_back

  prove every site: Site {
    if has_same_plan(site, plan) and position_for(site) == position { goes_back }
  } by {
    describes_same_plan(board, plan, site)
    allows_no_bad_slide(board, site, slide, slide.distance)
    has_outcome(site, slide)
    prove every moved: Site {
      if is_move(site, slide, moved) { goes_back }
    } by {
      lands_in_place(board, site, slide, moved)
      prove has_same_plan(moved, plan)
      can_go_back(site, slide, moved)
      misses_no_slide(board, moved, slide.reversed(), site)
    }
  }
}

// The rules allow these slides, and they leave the pieces in this position.
spec fn leads_to_position(start: Site, slides: [Slide], position: Position) -> Bool {
  any end: Site {
    leads_to(start, slides, end) and position_for(end) == position
  }
}

proof fn plays_on(survey: Survey, start: Site, slides: [Slide], position: Position, slide: Slide) {
  spec board = survey.board

  require has_same_plan(start, survey.surveyed), leads_to_position(start, slides, position)
  require allows(board, position, slide), not is_home(board, position, slide.piece)

  spec goes_on = leads_to_position(start, slides + [slide], after(board, position, slide))
  claim goes_on

  prove every site: Site {
    if leads_to(start, slides, site) and position_for(site) == position { goes_on }
  } by {
    keeps_plan(start, slides, site)
    describes_same_plan(board, survey.surveyed, site)
    allows_no_bad_slide(board, site, slide, slide.distance)
    has_outcome(site, slide)
    prove every moved: Site {
      if is_move(site, slide, moved) { goes_on }
    } by {
      lands_in_place(board, site, slide, moved)
      prove leads_to(start, slides + [slide], moved)
    }
  }
}

proof fn ends_finished(survey: Survey, start: Site, slides: [Slide]) {
  require has_same_plan(start, survey.surveyed)
  require leads_to_position(start, slides, survey.board.finished)
  claim is_solution(start, slides)

  prove every end: Site {
    if leads_to(start, slides, end) and position_for(end) == survey.board.finished {
      every i in 0..end.pieces.size { end.pieces[i].squares == end.pieces[i].foundation }
    }
  } by {
    keeps_plan(start, slides, end)
    describes_same_plan(survey.board, survey.surveyed, end)
    prove every i in 0..end.pieces.size { end.pieces[i].squares == end.pieces[i].foundation } by {
      is_placed(survey.board, end, i)
    }
  }
}

// The piece is as far from its foundation as the position says.
spec fn stands_at(board: Board, position: Position, index: Int, piece: Piece) -> Bool {
  offset = byte_at(position, index) - byte_at(board.finished, index)
  piece.squares.size == piece.foundation.size and every i in 0..piece.squares.size {
    bit = bit_number(piece.foundation[i]) + offset
    bit_number(piece.squares[i]) == bit and (bit < 0 or 0 <= piece.squares[i].column < 8)
  }
}

proof fn is_lawful_start(survey: Survey, plan: Site, position: Position, pieces: [Piece]) {
  require has_same_plan(plan, survey.surveyed), survey.slides_left.has(position)
  require pieces.size == plan.pieces.size,
    every i, piece in pieces {
      piece.foundation == plan.pieces[i].foundation and stands_at(survey.board, position, i, piece)
    }

  spec is_right =
    is_lawful(plan.lot, pieces) and packed(pieces.map(piece => bits(piece.squares))) == position
  claim is_right

  prove every site: Site {
    if has_same_plan(site, survey.surveyed) and position_for(site) == position { is_right }
  } by {
    describes_same_plan(survey.board, survey.surveyed, site)
    prove every i in 0..pieces.size { pieces[i].squares == site.pieces[i].squares } by {
      is_placed(survey.board, site, i)
      prove stands_at(survey.board, position, i, site.pieces[i])
      stands_in_one_place(survey.board, position, i, site.pieces[i], pieces[i])
    }

    stands_like(site, pieces)
    prove pieces.map(piece => bits(piece.squares)) == site.pieces.map(piece => bits(piece.squares))
  }
}

proof fn stands_in_one_place(
  board: Board,
  position: Position,
  index: Int,
  piece: Piece,
  other: Piece,
) {
  require stands_at(board, position, index, piece), stands_at(board, position, index, other)
  require other.foundation == piece.foundation
  require every square in piece.squares { bit_number(square) >= 0 }
  claim other.squares == piece.squares
}
