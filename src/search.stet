// Works out how many slides it takes to finish a site from each position, by searching backward
// from the finished site.
//
// Dealing tries millions of slides, so this module has its own copy of the rules, on sets of bits.
// That copy is proved to allow just the slides that the real rules do, except that it lets a bolted
// piece move.
part proofs/bits, proofs/survey, proofs/encoding
part proofs/rules, proofs/lawful, proofs/way_back, proofs/fence

import ./lot { Direction, Lot, Square, is_ground, leads_out, share_a_side, starts_at_door }
import ./site {
  Piece, Sequence, Site, Slide, can_go_back, can_step, covers, has_hope, has_its_shape, has_outcome,
  has_room, has_same_plan, is_free_of_others, is_hopeless, is_lawful, is_move, is_outcome,
  is_shifted, is_slide, is_solution, is_steps_away, leads_to, stands_like, stays_clear, steps_from,
  takes_at_least,
}

// A set of squares, with 8 bits to a row. The first row, the last row and the last column are never
// on the lot, so a piece that steps off the lot doesn't wrap around or lose a square.
type Squares = u64

const row_bits = 8

// The bits that are never on the lot.
const fence: Squares = 0xff80_8080_8080_80ff

// A byte for each piece, which holds the bit number of its first square.
type Position = u64

const max_pieces = 8

type Board {
  ground: Squares,
  doorstep: Squares,
  street_edge: Squares,
  shapes: List<Squares>,  // Each is shifted down so that its first square is bit 0.
  finished: Position,
}

// A slide, and the position that it leads to.
type Move = (Slide, Position)

// `slides_left` has every position from which the site can be finished, nearest first.
pub type Survey {
  pub readonly surveyed: ProofOnly<Site>,
  board: Board,
  slides_left: Map<Position, Size>,
}
  claim describes(@board, @surveyed)
  claim @slides_left.get(@board.finished) == 0
  claim every position, left in @slides_left { is_explored(@board, @slides_left, position, left) }
  claim is_sound(@board, @surveyed, @slides_left)

// Surveys the site's plan, wherever its pieces stand now. Returns none if the finished site would
// break a rule, or can be reached from more than `max_positions` positions.
pub fn Survey.of(site: Site, max_positions: Size) -> Survey? {
  require site.pieces.size <= max_pieces
  require site.pieces.all(piece => not piece.foundation.is_empty())
  claim never panics
  claim if result is some(survey) { survey.surveyed == site }

  at_home = site.pieces.map(piece => Piece { ..piece, squares: piece.foundation })
  finished = try Site.new(site.lot, at_home)
  board = Board.of(finished)
  proof describes_same_plan(board, finished, site)
  proof starts_real(board, finished, site)
  var slides_left: Map<Position, Size> = Map.of_pairs([(board.finished, 0)])
  var frontier: List<Position> = [board.finished], count: Size = 0
  while not frontier.is_empty() {
    // Only the frontier is unexplored, and no position is further from the finish than it.
    invariant every known, left in slides_left {
      left <= count
        and (is_explored(board, slides_left, known, left) or left == count and frontier.has(known))
    }

    invariant count + min(frontier.size, 1) <= slides_left.size
    invariant is_sound(board, site, slides_left)

    // The whole frontier is the same number of slides from the finish.
    invariant every position in frontier { slides_left.get(position) == count }

    count += 1
    var further = List<Position>()
    for at, position in frontier {
      invariant every known, left in slides_left {
        left <= count
          and (is_explored(board, slides_left, known, left)
            or left == count - 1 and frontier[at..].has(known)
            or left == count and further.has(known))
      }

      invariant count + further.size <= slides_left.size
      invariant is_sound(board, site, slides_left)
      invariant every known in frontier { slides_left.get(known) == count - 1 }
      invariant every known in further { slides_left.get(known) == count }

      spec known_before = slides_left
      proof stays_inside_fence(board, site, position)
      board.explore(position, count, edit slides_left, edit further)
      proof stays_explored(board, known_before, slides_left)
      proof stays_sound(board, site, position, count, known_before, slides_left)
      prove every known in frontier[at..] { known == position or frontier[at + 1..].has(known) }
      if slides_left.size > max_positions { return none }
    }

    frontier = further
  }

  Survey { surveyed: proof_only(site), board, slides_left }
}

// Returns a shortest sequence that bolts down every piece, or none if there isn't one.
pub fn Survey.solve(self, site: Site) -> List<Slide>? {
  proved require has_same_plan(site, @surveyed)
  claim never panics
  claim if result is some(slides) {
    is_solution(site, slides) and takes_at_least(site, slides.size) and not is_hopeless(site)
  } else {
    is_hopeless(site) and not has_found(self, site)
  }

  proof bounds_solutions(self, site)
  var position = position_of(site.pieces.map(piece => set_of(piece.squares)))
  prove position == position_for(site)
  count = try @slides_left.get(position)
  var slides = List<Slide>()
  prove leads_to(site, slides, site)
  for left in reverse 0..count {
    invariant slides.size + left == count and @slides_left.get(position) == left
    invariant leads_to_position(site, slides, position)

    proof stays_inside_fence(@board, @surveyed, position)
    moves = @board.moves(position)
    prove can_get_to(@board, @slides_left, position, left)
    prove any move in moves {
      not is_home(@board, position, move.0.piece) and @slides_left.get(move.1) == left
    }

    (slide, next) = moves.first_where(((slide, next)) => {
      not @board.is_bolted(position, slide.piece) and @slides_left.get(next) == left
    }) else panic("the survey reached this position from a nearer one")

    proof plays_on(self, site, slides, position, slide)
    slides.push(slide)
    position = next
  }

  proof ends_finished(self, site, slides)
  proof has_hope(site, slides)
  slides
}

// Returns the site with its pieces as many slides from the plan as they can be, and none of them
// bolted down. Returns none if some piece is always bolted.
pub fn Survey.hardest_start(self, site: Site) -> Site? {
  proved require has_same_plan(site, @surveyed)
  claim never panics
  claim if result is some(start) { has_same_plan(start, site) and has_found(self, start) }
  claim if result is some(start) {
    every piece in start.pieces { piece.squares != piece.foundation }
  }

  position = try @slides_left.keys().last_where(each => @board.is_all_loose(each))
  proof describes_same_plan(@board, @surveyed, site)
  var pieces = copy site.pieces
  for index, edit piece in pieces {
    invariant pieces.size == site.pieces.size
    invariant every i in 0..pieces.size { pieces[i].foundation == site.pieces[i].foundation }
    invariant every i in 0..index { stands_at(@board, position, i, pieces[i]) }

    // Bit numbers run in reading order, so one offset moves every square.
    offset = first_bit(position, index) - first_bit(@board.finished, index)
    piece.squares = piece.foundation.map(square => square_at(bit_of(square) + offset))
  }

  proof is_lawful_start(self, site, position, pieces)
  Site.new(site.lot, pieces) else panic("the search only reaches lawful positions")
}

// The survey came upon the position that this site's pieces are in.
pub spec fn has_found(survey: Survey, site: Site) -> Bool {
  survey.slides_left.has(position_for(site))
}

fn Board.of(site: Site) -> Board {
  proved require fits_a_board(site)
  claim never panics
  claim describes(result, site)

  lot = site.lot
  row = (u64(1) << lot.width) - 1
  var ground: Squares = 0
  for index in 1..lot.depth + 1 {
    invariant every bit in 0..64 {
      has_bit(ground, bit) == (8 <= bit < 8 * index and bit % 8 < lot.width)
    }

    ground |= row << (index * row_bits)
  }

  foundations = site.pieces.map(piece => set_of(piece.foundation))
  prove every i in 0..foundations.size { foundations[i] != 0 } by {
    prove has_bit(bits(site.pieces[i].foundation), bit_number(site.pieces[i].foundation[0]))
  }

  Board {
    ground: ground & ~set_of([lot.cottage]),
    doorstep: set_of([lot.doorstep()]),
    street_edge: row << (lot.depth * row_bits),
    shapes: foundations.map(squares => squares >> squares.trailing_zeros()),
    finished: position_of(foundations),
  }
}

// Adds the positions that are one slide before this one, and haven't been found yet.
fn Board.explore(
  self,
  position: Position,
  count: Size,
  edit slides_left: Map<Position, Size>,
  edit found: List<Position>,
) {
  proved require is_inside_fence(self, position)
  proved require every _, left in slides_left { left <= count }
  claim never panics
  claim is_explored(self, slides_left, position, count - 1)
  claim only_adds(old slides_left, old found, count, slides_left, found)
  claim slides_left.size - found.size == old slides_left.size - old found.size
  claim only_adds_earlier(self, position, old slides_left, slides_left)
  claim every known in found { (old found).has(known) or slides_left.get(known) == count }

  moves = @moves(position)
  for at, (slide, earlier) in moves {
    // The moves so far have added all the positions that they should, and no others.
    invariant only_adds(old slides_left, old found, count, slides_left, found)
      and only_adds_earlier(self, position, old slides_left, slides_left)
      and every move in moves[..at] {
        is_home(self, move.1, move.0.piece) or slides_left.has(move.1)
      }

    // Any slide can be played backward, but a piece can't have come from its own foundation.
    if not @is_bolted(earlier, slide.piece) and not slides_left.has(earlier) {
      slides_left[earlier] = count
      found.push(earlier)
    }
  }
}

// Returns each slide that there's room for and that leaves her a way out. That includes the slides
// of bolted pieces, which the backward search has to lift.
fn Board.moves(self, position: Position) -> List<Move> {
  proved require is_inside_fence(self, position)
  claim never panics
  claim every slide: Slide {
    if allows(self, position, slide) { result.has((slide, after(self, position, slide))) }
  }

  claim are_allowed(self, position, result)

  var occupied: Squares = 0, moves = List<Move>()
  moves.reserve(32)
  for piece in 0..@shapes.size {
    invariant occupied == occupied_by(self, position, piece)

    occupied |= @squares(position, piece)
  }

  for piece in 0..@shapes.size {
    invariant every earlier in 0..piece { has_piece_moves(self, position, earlier, moves) }

    start = @squares(position, piece)
    room = (@ground & ~occupied) | start
    prove start != 0 and start & fence == 0

    // Written out, so that each is compiled for its own direction.
    @add_moves(position, piece, :up, start, room, edit moves)
    @add_moves(position, piece, :down, start, room, edit moves)
    @add_moves(position, piece, :left, start, room, edit moves)
    @add_moves(position, piece, :right, start, room, edit moves)
  }

  prove every slide: Slide {
    if allows(self, position, slide) { moves.has((slide, after(self, position, slide))) }
  } by {
    prove has_moves(self, position, slide.piece, slide.direction, moves)
  }

  moves
}

inline fn Board.add_moves(
  self,
  position: Position,
  piece: Size,
  direction: Direction,
  start: Squares,
  room: Squares,
  edit moves: List<Move>,
) {
  proved require start == placed(self, position, piece) and room == room_for(self, position, piece)
  proved require piece < @shapes.size and are_allowed(self, position, moves)
  proved require start != 0 and start & fence == 0 and room & fence == 0 and piece < max_pieces
  claim never panics
  claim are_allowed(self, position, moves)
  claim every move in old moves { moves.has(move) }
  claim has_moves(self, position, piece, direction, moves)

  var from = start, distance = 1
  loop {
    invariant distance >= 1 and from == stepped(start, direction, distance - 1)
    invariant every step in 0..distance - 1 { allows_step(self, position, piece, direction, step) }
    invariant are_allowed(self, position, moves)
    invariant from != 0 and from & fence == 0  // The piece is still on the lot.
    invariant every slide: Slide {
      if slide.piece == piece and slide.direction == direction and slide.distance < distance {
        moves.has((slide, after(self, position, slide)))
      }
    }

    to = shifted(from, direction)
    if to & ~room != 0 or not @has_way_out(room & ~(from | to)) {
      prove not allows_step(self, position, piece, direction, distance - 1)
      break
    }

    proof keeps_inside_fence(from, direction, room)  // It had room, so it's still on the lot.
    moves.push((Slide { piece, direction, distance }, with_piece(position, piece, to)))
    from = to
    distance += 1
  }
}

fn Board.has_way_out(self, free: Squares) -> Bool {
  proved require free & fence == 0
  claim never panics
  claim result == not is_cut_off(self, free)

  var reached = @doorstep & free
  while reached & @street_edge == 0 {
    invariant @doorstep & free & ~reached == 0 and reached & ~free == 0
    invariant every inside: Squares {
      if shuts_in(self, free, inside) { reached & ~inside == 0 }
    }

    var grown = reached
    for direction in Direction.all { grown |= shifted(reached, direction) & free }
    prove grown == spread(reached, free)
    proof spreads_inside(self, free, reached)
    if grown == reached { return false }

    reached = grown
  }

  true
}

fn Board.squares(self, position: Position, piece: Size) -> Squares {
  proved require is_inside_fence(self, position) and piece < @shapes.size
  claim never panics
  claim result == placed(self, position, piece)

  @shapes[piece] << first_bit(position, piece)
}

fn Board.is_bolted(self, position: Position, piece: Size) -> Bool {
  proved require piece < max_pieces
  claim never panics
  claim result == is_home(self, position, piece)

  first_bit(position, piece) == first_bit(@finished, piece)
}

fn Board.is_all_loose(self, position: Position) -> Bool {
  proved require @shapes.size <= max_pieces

  every piece in 0..@shapes.size { not @is_bolted(position, piece) }
}

fn first_bit(position: Position, piece: Size) -> Int {
  proved require piece < max_pieces
  claim never panics
  claim result == byte_at(position, piece)

  Int((position >> (8 * piece)) & 0xff)
}

fn with_piece(position: Position, piece: Size, squares: Squares) -> Position {
  proved require piece < max_pieces
  claim never panics
  claim result == with_byte(position, piece, squares.trailing_zeros())

  (position & ~(u64(0xff) << (8 * piece))) | (u64(squares.trailing_zeros()) << (8 * piece))
}

fn position_of(pieces: [Squares]) -> Position {
  proved require pieces.size <= max_pieces
  claim never panics
  claim result == packed(pieces)

  var position: Position = 0
  for piece, squares in pieces { position = with_piece(position, piece, squares) }

  position
}

fn set_of(squares: [Square]) -> Squares {
  proved require every square in squares { 0 <= square.column < 7 and 0 <= square.row < 6 }
  claim never panics
  claim result == bits(squares)

  var set: Squares = 0
  for at, square in squares {
    invariant set == bits(squares[..at])

    set |= u64(1) << bit_of(square)
  }

  set
}

fn bit_of(square: Square) -> Int { (square.row + 1) * row_bits + square.column }

fn square_at(bit: Int) -> Square { Square { column: bit % row_bits, row: bit / row_bits - 1 } }

inline fn shifted(squares: Squares, direction: Direction) -> Squares {
  proved require squares & fence == 0
  claim never panics
  claim result == one_step(squares, direction)

  match direction {
    :up => squares >> row_bits
    :down => squares << row_bits
    :left => squares >> 1
    :right => squares << 1
  }
}
