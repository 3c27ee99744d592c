// Facts about slides that other modules' proofs use.
part of site

// A slide has one outcome, and there's only one site that it can have come from.
pub proof fn is_one_to_one(before: Site, slide: Slide, after: Site, other: Site) {
  require is_slide(before, slide, after)
  claim if is_slide(before, slide, other) { other == after }
  claim if other.lot == after.lot and is_outcome(other.pieces, slide, after.pieces) {
    other == before
  }
}

// A sequence of slides has one outcome too.
pub proof fn has_one_end(start: Site, slides: [Slide], end: Site, other: Site) {
  require leads_to(start, slides, end), leads_to(start, slides, other)
  claim other == end
  decreases slides.size

  if slides.last() is some(last) {
    earlier = slides[..slides.size - 1]
    prove every before: Site {
      if leads_to(start, earlier, before) and is_slide(before, last, end) { other == end }
    } by {
      prove every rival: Site {
        if leads_to(start, earlier, rival) and is_slide(rival, last, other) { other == end }
      } by {
        has_one_end(start, earlier, before, rival)
        is_one_to_one(before, last, end, other)
      }
    }
  }
}

// A sequence leads nowhere if one of its slides is refused.
pub proof fn stops_at(start: Site, slides: [Slide], at: Int, reached: Site, end: Site) {
  require 0 <= at < slides.size, leads_to(start, slides[..at], reached)
  claim if leads_to(start, slides, end) { is_legal(reached.lot, reached.pieces, slides[at]) }
  decreases slides.size

  earlier = slides[..slides.size - 1]
  prove every before: Site {
    if leads_to(start, earlier, before) and is_slide(before, slides[slides.size - 1], end) {
      is_legal(reached.lot, reached.pieces, slides[at])
    }
  } by {
    if at == earlier.size {
      has_one_end(start, earlier, reached, before)
    } else {
      stops_at(start, earlier, at, reached, before)
    }
  }
}

// After a solution's first slide, the rest of it is a solution.
pub proof fn solution_drops_first(start: Site, next: Site) {
  claim every slides: List<Slide> {
    if slides.size > 0 and is_solution(start, slides) {
      is_legal(start.lot, start.pieces, slides[0])
        and if is_slide(start, slides[0], next) { is_solution(next, slides[1..]) }
    }
  } by {
    prove every end: Site {
      if leads_to(start, slides, end) {
        is_legal(start.lot, start.pieces, slides[0])
          and if is_slide(start, slides[0], next) { leads_to(next, slides[1..], end) }
      }
    } by {
      stops_at(start, slides, 0, start, end)
      drops_first(start, slides, next, end)
    }
  }
}

// A slide and then a solution make a solution.
pub proof fn solution_adds_first(start: Site, first: Slide, next: Site, rest: [Slide]) {
  require is_slide(start, first, next), is_solution(next, rest)
  claim is_solution(start, [first] + rest)

  prove every end: Site {
    if leads_to(next, rest, end) { leads_to(start, [first] + rest, end) }
  } by {
    adds_first(start, first, next, rest, end)
  }
}

proof fn drops_first(start: Site, slides: [Slide], next: Site, end: Site) {
  require slides.size > 0
  claim if leads_to(start, slides, end) and is_slide(start, slides[0], next) {
    leads_to(next, slides[1..], end)
  }

  decreases slides.size

  earlier = slides[..slides.size - 1]
  prove every before: Site {
    if leads_to(start, earlier, before)
        and is_slide(before, slides[slides.size - 1], end)
        and is_slide(start, slides[0], next) {
      leads_to(next, slides[1..], end)
    }
  } by {
    if earlier.size == 0 {
      is_one_to_one(start, slides[0], next, end)
    } else {
      drops_first(start, earlier, next, before)
    }
  }
}

pub proof fn has_hope(site: Site, slides: [Slide]) {
  require is_solution(site, slides)
  claim not is_hopeless(site)
}

// No slide rescues a hopeless site, and only one that bolts a piece can make a site hopeless.
pub proof fn only_bolts_end_hope(before: Site, slide: Slide, after: Site) {
  require is_slide(before, slide, after)
  claim if is_hopeless(before) { is_hopeless(after) }
  claim if is_hopeless(after) and not after.pieces[slide.piece].is_bolted() { is_hopeless(before) }

  stays_hopeless(before, slide, after)
  if not after.pieces[slide.piece].is_bolted() {
    // A loose piece can slide back.
    can_be_undone(after, slide)

    // So the same argument runs the other way.
    stays_hopeless(after, slide.reversed(), before)
  }
}

proof fn stays_hopeless(before: Site, slide: Slide, after: Site) {
  require is_slide(before, slide, after)
  claim if is_hopeless(before) { is_hopeless(after) }

  prove every rest: Sequence {
    if is_hopeless(before) { not is_solution(after, rest.slides) }
  } by {
    if is_solution(after, rest.slides) { solution_adds_first(before, slide, after, rest.slides) }
  }
}

proof fn adds_first(start: Site, first: Slide, next: Site, slides: [Slide], end: Site) {
  require is_slide(start, first, next)
  claim if leads_to(next, slides, end) { leads_to(start, [first] + slides, end) }
  decreases slides.size

  longer = [first] + slides
  if slides.last() is some(last) {
    earlier = slides[..slides.size - 1]
    prove every before: Site {
      if leads_to(next, earlier, before) and is_slide(before, last, end) {
        leads_to(start, longer, end)
      }
    } by {
      adds_first(start, first, next, earlier, before)
    }
  }
}

// Whatever site this slide came from, the reverse slide leads back to it and to no other.
pub proof fn can_be_undone(now: Site, slide: Slide) {
  spec back = slide.reversed()
  claim every before: Site {
    if is_slide(before, slide, now) and not now.pieces[slide.piece].is_bolted() {
      is_slide(now, back, before) and every other: Site {
        if is_slide(now, back, other) { other == before }
      }
    }
  } by {
    can_go_back(before, slide, now)
    prove every other: Site {
      if is_slide(now, back, other) { other == before }
    }
  }
}

// The slide turns the one site into the other, and breaks no rule but perhaps that of the bolts.
pub spec fn is_move(before: Site, slide: Slide, after: Site) -> Bool {
  after.lot == before.lot
    and slide.piece < before.pieces.size
    and (every step in 0..slide.distance { can_step(before.lot, before.pieces, slide, step) })
    and is_outcome(before.pieces, slide, after.pieces)
}

// If each of a slide's steps is allowed, there's a site that it leads to.
pub proof fn has_outcome(before: Site, slide: Slide) {
  require slide.piece < before.pieces.size, slide.distance <= 7
  require every step in 0..slide.distance { can_step(before.lot, before.pieces, slide, step) }
  claim any after: Site { is_move(before, slide, after) }

  piece = before.pieces[slide.piece]
  squares = piece.squares.map(square => steps_from(square, slide.direction, slide.distance))
  prove can_step(before.lot, before.pieces, slide, slide.distance - 1)
  prove every square in squares { covers(before.pieces, slide, slide.distance, square) }
  pieces = before.pieces.with_item_at(slide.piece, Piece { ..piece, squares })
  prove is_move(before, slide, Site { lot: before.lot, pieces })
}

// Proofs only ask this of a square that's on a lot, and a slide that would fit there.
pub spec fn steps_from(from: Square, direction: Direction, steps: Int) -> Square {
  claim if is_small(from, steps) { is_steps_away(from, direction, steps, result) }

  if not is_small(from, steps) { return from }
  match direction {
    :up => Square { ..from, row: from.row - steps }
    :down => Square { ..from, row: from.row + steps }
    :left => Square { ..from, column: from.column - steps }
    :right => Square { ..from, column: from.column + steps }
  }
}

spec fn is_small(from: Square, steps: Int) -> Bool {
  0 <= from.column < 8 and 0 <= from.row < 8 and 0 <= steps < 8
}

// A piece can go back the way that it came, and only its bolts would stop it.
pub proof fn can_go_back(before: Site, slide: Slide, after: Site) {
  require is_move(before, slide, after)
  claim is_outcome(after.pieces, slide.reversed(), before.pieces)
  claim every step in 0..slide.distance {
    can_step(after.lot, after.pieces, slide.reversed(), step)
  } by {
    can_step_back(before, slide, after, step)
  }
}

proof fn can_step_back(before: Site, slide: Slide, after: Site, step: Int) {
  require is_move(before, slide, after), 0 <= step < slide.distance
  claim can_step(after.lot, after.pieces, slide.reversed(), step)

  forward_step = slide.distance - step - 1
  retraces(before.pieces, slide, after.pieces, step)
  retraces(before.pieces, slide, after.pieces, step + 1)
  prove every square: Square {
    is_free_of_others(after.pieces, slide.piece, square)
      == is_free_of_others(before.pieces, slide.piece, square)
  }

  // That step stood on the same squares, so the path that she had then will do.
  prove can_step(before.lot, before.pieces, slide, forward_step)
}

proof fn retraces(before: [Piece], slide: Slide, after: [Piece], steps: Int) {
  require slide.piece < before.size, is_outcome(before, slide, after)
  claim every square: Square {
    covers(after, slide.reversed(), steps, square)
      == covers(before, slide, slide.distance - steps, square)
  }
}

// A piece would leave the lot before it had gone the length of the longer side.
pub proof fn fits_the_lot(site: Site) {
  spec side = max(site.lot.width, site.lot.depth)
  claim every slide: Slide {
    if is_legal(site.lot, site.pieces, slide) { slide.distance < side }
  } by {
    beyond = steps_from(site.pieces[slide.piece].squares[0], slide.direction, side)
    prove covers(site.pieces, slide, side, beyond)
    prove not can_step(site.lot, site.pieces, slide, side - 1)
  }
}

// Two slides of one piece in one direction can be made as one.
pub proof fn adds_up(
  before: Site,
  first: Slide,
  middle: Site,
  second: Slide,
  after: Site,
  whole: Slide,
) {
  require is_slide(before, first, middle), is_slide(middle, second, after)
  require first.piece == second.piece == whole.piece
  require first.direction == second.direction == whole.direction
  require whole.distance == first.distance + second.distance
  claim is_slide(before, whole, after)

  prove is_outcome(before.pieces, whole, after.pieces)
  prove every step in 0..whole.distance { can_step(before.lot, before.pieces, whole, step) } by {
    if step < first.distance {
      steps_alike(before, first, whole, step)
    } else {
      steps_on(before, first, middle, second, whole, step - first.distance)
    }
  }
}

proof fn steps_alike(site: Site, slide: Slide, other: Slide, step: Int) {
  require slide.piece == other.piece, slide.direction == other.direction
  require can_step(site.lot, site.pieces, slide, step)
  claim can_step(site.lot, site.pieces, other, step)
}

proof fn steps_on(
  before: Site,
  first: Slide,
  middle: Site,
  second: Slide,
  whole: Slide,
  step: Int,
) {
  require is_slide(before, first, middle), can_step(middle.lot, middle.pieces, second, step)
  require first.piece == second.piece == whole.piece
  require first.direction == second.direction == whole.direction
  claim can_step(before.lot, before.pieces, whole, first.distance + step)

  covers_on(before.pieces, first, middle.pieces, second, whole, step)
  covers_on(before.pieces, first, middle.pieces, second, whole, step + 1)
  prove every square: Square {
    is_free_of_others(middle.pieces, first.piece, square)
      == is_free_of_others(before.pieces, first.piece, square)
  }
}

proof fn covers_on(
  before: [Piece],
  first: Slide,
  middle: [Piece],
  second: Slide,
  whole: Slide,
  steps: Int,
) {
  require first.piece < before.size, is_outcome(before, first, middle)
  require first.piece == second.piece == whole.piece
  require first.direction == second.direction == whole.direction
  claim every square: Square {
    covers(middle, second, steps, square) == covers(before, whole, first.distance + steps, square)
  }
}

// The rules take no notice of a piece's kind.
pub proof fn stands_like(site: Site, pieces: [Piece]) {
  require pieces.size == site.pieces.size,
    every i, piece in site.pieces {
      pieces[i].squares == piece.squares and pieces[i].foundation == piece.foundation
    }

  claim is_lawful(site.lot, pieces)
}
