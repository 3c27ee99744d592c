// The pieces on a lot, and the rules for sliding them. Nothing outside this module can move one.
part proofs/site

import ./lot { Direction, Lot, Square, avoids, is_ground, leads_out, opposite }

pub table Kind | noun: Str {
  beam         | "beam"
  slab         | "slab"
  stairs       | "stair unit"
}

// The two lists have the piece's squares in the same order.
pub data Piece { kind: Kind, squares: List<Square>, foundation: List<Square> }

pub type Distance = Int where it >= 1

// `piece` is a position in the site's list of pieces.
pub data Slide { piece: Size, direction: Direction, distance: Distance }

pub type Refusal =
  | no_such_piece
  | bolted
  | leaves_lot
  | hits_cottage
  | hits_piece(Size)
  | cuts_off_cottage

pub type Site { pub readonly lot: Lot, pub readonly pieces: List<Piece> }
  claim every piece in @pieces { has_its_shape(piece) and is_on_ground(@lot, piece) }
  claim are_apart(@pieces)
  claim has_way_out(@lot, @pieces)
  claim every method { keeps_bolted_pieces((old self).pieces, @pieces) }

pub fn Slide.reversed(self) -> Slide { Slide { ..self, direction: opposite(@direction) } }

pub fn Piece.is_bolted(self) -> Bool { @squares == @foundation }

// Returns none if the pieces break a rule where they stand.
pub fn Site.new(lot: Lot, pieces: [Piece]) -> Site? {
  claim if result is some(site) { site.lot == lot and site.pieces == pieces }
  claim (result is not none) == is_lawful(lot, pieces)
  claim never panics

  if not pieces.all(piece => is_shaped_like_foundation(piece)) { return none }
  for index, piece in pieces {
    if piece.squares.any(square => obstacle(lot, pieces, index, square) is not none) { return none }
  }

  _ = try lot.way_out(squares_of(pieces, except: none))
  Site { lot, pieces }
}

pub fn Site.is_finished(self) -> Bool {
  claim result == every piece in @pieces { piece.squares == piece.foundation }

  @pieces.all(piece => piece.is_bolted())
}

// Returns the walk that she would take to the street now.
pub fn Site.footpath(self) -> List<Square> {
  claim never panics
  claim leads_out(@lot, result) and every square in result { is_free(@pieces, square) }

  @lot.way_out(squares_of(@pieces, except: none)) else panic("a site always has a way out")
}

// Makes the whole slide, or fails with the first Refusal that the piece would meet.
pub fn Site.slide(edit self, slide: Slide) {
  claim never panics
  claim succeeds == is_legal(old @lot, old @pieces, slide)
  claim if succeeds { is_outcome(old @pieces, slide, @pieces) } else { @pieces == old @pieces }
  claim @lot == old @lot

  piece = @pieces.get(slide.piece) else fail Refusal.no_such_piece
  if piece.is_bolted() { fail Refusal.bolted }

  var squares = piece.squares
  for step in 0..slide.distance {
    invariant is_shifted(piece.squares, slide.direction, step, squares)
    invariant every earlier in 0..step { can_step(@lot, @pieces, slide, earlier) }

    squares = take_step(@lot, @pieces, slide, proof_only(step), squares)
  }

  @pieces[slide.piece].squares = squares
}

// Some shorter slide of this piece in this direction is allowed, and would bolt it down.
pub fn Site.bolts_if_cut_short(self, slide: Slide) -> Bool {
  claim result
    == any distance in 1..slide.distance { would_bolt(self, Slide { ..slide, distance }) }

  for distance in 1..slide.distance {
    var stopped = copy self
    stopped.slide(Slide { ..slide, distance }) catch _ { continue }
    if stopped.pieces[slide.piece].is_bolted() { return true }
  }

  false
}

// Returns the sliding piece's squares after one more step.
fn take_step(
  lot: Lot,
  pieces: [Piece],
  slide: Slide,
  step: ProofOnly<Int>,
  from: [Square],
) -> List<Square> {
  proved require slide.piece < pieces.size
  proved require is_shifted(pieces[slide.piece].squares, slide.direction, step, from)
  claim succeeds == can_step(lot, pieces, slide, step)
  claim if succeeds {
    is_shifted(pieces[slide.piece].squares, slide.direction, step + 1, result)
  }

  to = from.map(square => square.moved(slide.direction))
  for square in to {
    if obstacle(lot, pieces, slide.piece, square) is some(refusal) { fail refusal }
  }

  // Between two squares, the piece stands on both.
  blocked = squares_of(pieces, except: slide.piece) + from + to
  if lot.way_out(blocked) is none { fail Refusal.cuts_off_cottage }
  to
}

// Returns what keeps the piece at this index off a square.
fn obstacle(lot: Lot, pieces: [Piece], index: Size, square: Square) -> Refusal? {
  claim (result is none) == (is_ground(lot, square) and is_free_of_others(pieces, index, square))

  if not lot.contains(square) { return :leaves_lot }
  if square == lot.cottage { return :hits_cottage }
  for other, piece in pieces {
    if other != index and piece.squares.has(square) { return :hits_piece(other) }
  }

  none
}

fn squares_of(pieces: [Piece], except: Size?) -> List<Square> {
  claim every square: Square {
    result.has(square) == any i in 0..pieces.size { except != i and pieces[i].squares.has(square) }
  }

  var squares = List<Square>()
  for index, piece in pieces {
    if except != index { squares.extend(piece.squares) }
  }

  squares
}

fn is_shaped_like_foundation(piece: Piece) -> Bool {
  claim result == has_its_shape(piece)

  piece.squares.size == piece.foundation.size
    and every i in 0..piece.squares.size { offset(piece, i) == offset(piece, 0) }
}

fn offset(piece: Piece, i: Size) -> (i128, i128) {
  here = piece.squares[i]
  home = piece.foundation[i]
  (i128(here.column) - home.column, i128(here.row) - home.row)
}

// The rest of this file gives the rules as the claims above use them.

// Each square lies as far from the piece's first as its place on the foundation does.
pub spec fn has_its_shape(piece: Piece) -> Bool {
  squares = piece.squares
  homes = piece.foundation
  squares.size == homes.size and every i in 0..squares.size {
    squares[i].column - squares[0].column == homes[i].column - homes[0].column
      and squares[i].row - squares[0].row == homes[i].row - homes[0].row
  }
}

spec fn is_on_ground(lot: Lot, piece: Piece) -> Bool {
  every square in piece.squares { is_ground(lot, square) }
}

spec fn is_free(pieces: [Piece], square: Square) -> Bool {
  every piece in pieces { not piece.squares.has(square) }
}

pub spec fn is_free_of_others(pieces: [Piece], index: Int, square: Square) -> Bool {
  every other, piece in pieces { other == index or not piece.squares.has(square) }
}

spec fn are_apart(pieces: [Piece]) -> Bool {
  every index, piece in pieces {
    every square in piece.squares { is_free_of_others(pieces, index, square) }
  }
}

spec fn has_way_out(lot: Lot, pieces: [Piece]) -> Bool {
  any path: List<Square> {
    leads_out(lot, path) and every square in path { is_free(pieces, square) }
  }
}

pub spec fn is_lawful(lot: Lot, pieces: [Piece]) -> Bool {
  (every piece in pieces { has_its_shape(piece) and is_on_ground(lot, piece) })
    and are_apart(pieces)
    and has_way_out(lot, pieces)
}

// The two sites may differ in where their pieces stand, but not in where those belong.
pub spec fn has_same_plan(a: Site, b: Site) -> Bool {
  a.lot == b.lot
    and a.pieces.size == b.pieces.size
    and every i in 0..a.pieces.size { a.pieces[i].foundation == b.pieces[i].foundation }
}

pub spec fn keeps_bolted_pieces(before: [Piece], after: [Piece]) -> Bool {
  after.size == before.size
    and every i, piece in before { piece.squares != piece.foundation or after[i] == piece }
}

pub spec fn is_steps_away(from: Square, direction: Direction, steps: Int, to: Square) -> Bool {
  match direction {
    :up => to.column == from.column and to.row == from.row - steps
    :down => to.column == from.column and to.row == from.row + steps
    :left => to.column == from.column - steps and to.row == from.row
    :right => to.column == from.column + steps and to.row == from.row
  }
}

pub spec fn is_shifted(from: [Square], direction: Direction, steps: Int, to: [Square]) -> Bool {
  to.size == from.size
    and every i in 0..from.size { is_steps_away(from[i], direction, steps, to[i]) }
}

// The sliding piece is on this square once it has gone so many steps.
pub spec fn covers(pieces: [Piece], slide: Slide, steps: Int, square: Square) -> Bool {
  slide.piece < pieces.size and any from in pieces[slide.piece].squares {
    is_steps_away(from, slide.direction, steps, square)
  }
}

// No piece touches the path at any moment of this step. The first step is number 0.
pub spec fn stays_clear(pieces: [Piece], slide: Slide, step: Int, path: [Square]) -> Bool {
  every square in path {
    is_free_of_others(pieces, slide.piece, square)
      and not covers(pieces, slide, step, square)
      and not covers(pieces, slide, step + 1, square)
  }
}

pub spec fn has_room(lot: Lot, pieces: [Piece], slide: Slide, steps: Int) -> Bool {
  every square: Square {
    if covers(pieces, slide, steps, square) {
      is_ground(lot, square) and is_free_of_others(pieces, slide.piece, square)
    }
  }
}

pub spec fn can_step(lot: Lot, pieces: [Piece], slide: Slide, step: Int) -> Bool {
  has_room(lot, pieces, slide, step + 1) and any path: List<Square> {
    leads_out(lot, path) and stays_clear(pieces, slide, step, path)
  }
}

pub spec fn is_legal(lot: Lot, pieces: [Piece], slide: Slide) -> Bool {
  slide.piece < pieces.size
    and pieces[slide.piece].squares != pieces[slide.piece].foundation
    and every step in 0..slide.distance { can_step(lot, pieces, slide, step) }
}

// The piece has gone the whole distance, and nothing else has changed.
pub spec fn is_outcome(before: [Piece], slide: Slide, after: [Piece]) -> Bool {
  after.size == before.size and every i, piece in before {
    steps = if i == slide.piece { slide.distance } else { 0 }
    is_shifted(piece.squares, slide.direction, steps, after[i].squares)
      and after[i].foundation == piece.foundation
      and after[i].kind == piece.kind
  }
}

// The rules allow this slide, and it turns the one site into the other.
pub spec fn is_slide(before: Site, slide: Slide, after: Site) -> Bool {
  after.lot == before.lot
    and is_legal(before.lot, before.pieces, slide)
    and is_outcome(before.pieces, slide, after.pieces)
}

// The same, for each of these slides in turn.
pub spec fn leads_to(start: Site, slides: [Slide], end: Site) -> Bool {
  last = slides.last() else return end == start
  any before: Site {
    leads_to(start, slides[..slides.size - 1], before) and is_slide(before, last, end)
  }
}

// The rules allow this slide, and it ends with the piece on its foundation.
spec fn would_bolt(site: Site, slide: Slide) -> Bool {
  is_legal(site.lot, site.pieces, slide)
    and is_shifted(
      site.pieces[slide.piece].squares,
      slide.direction,
      slide.distance,
      site.pieces[slide.piece].foundation,
    )
}

// The rules allow each slide in turn, and after the last one every piece is on its foundation.
pub spec fn is_solution(start: Site, slides: [Slide]) -> Bool {
  any end: Site {
    leads_to(start, slides, end) and every piece in end.pieces { piece.squares == piece.foundation }
  }
}

// Unlike a List, this may be of any length, so a proof can always make it one slide longer.
pub spec data Sequence { slides: [Slide] }

pub spec fn is_hopeless(site: Site) -> Bool {
  every sequence: Sequence { not is_solution(site, sequence.slides) }
}

pub spec fn takes_at_least(site: Site, size: Int) -> Bool {
  every slides: List<Slide> {
    if is_solution(site, slides) { slides.size >= size }
  }
}
