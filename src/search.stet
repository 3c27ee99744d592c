// Works out how many slides it takes to finish a site from each position, by searching backward
// from the finished site.
//
// Dealing tries millions of slides, so this module has its own copy of the rules, on sets of bits.
// It only proposes slides. Each is made by Site.slide, which has the last word.
import ./lot { Direction, Lot, Square }
import ./site { Piece, Site, Slide, has_same_plan }

// A set of squares, with 8 bits to a row. The first row, the last row and the last column are never
// on the lot, so a piece that steps off the lot doesn't wrap around or lose a square.
type Squares = u64

const row_bits = 8

// A byte for each piece, which holds the bit number of its first square.
type Position = u64

const max_pieces = 8

type Board {
  ground: Squares,
  doorstep: Squares,
  street_edge: Squares,
  shapes: List<Squares>,  // Each is shifted down so that its first square is bit 0.
  finished: Position,
}

// `slides_left` has every position from which the site can be finished, nearest first.
pub type Survey {
  pub readonly surveyed: ProofOnly<Site>,
  board: Board,
  slides_left: Map<Position, Size>,
}

// Surveys the site's plan, wherever its pieces stand now. Returns none if the plan can be finished
// from more than `max_positions` positions.
pub fn Survey.of(site: Site, max_positions: Size) -> Survey? {
  require site.pieces.size <= max_pieces
  claim if result is some(survey) { survey.surveyed == site }

  board = Board.of(site)
  var slides_left: Map<Position, Size> = Map.of_pairs([(board.finished, 0)])
  var frontier: List<Position> = [board.finished], count: Size = 0
  while not frontier.is_empty() {
    count += 1
    var further = List<Position>()
    for position in frontier {
      board.each_slide(position, (slide, earlier) => {
        // Any slide can be played backward, but a piece can't have come from its own foundation.
        if not board.is_bolted(earlier, slide.piece) and not slides_left.has(earlier) {
          slides_left[earlier] = count
          further.push(earlier)
        }
      })

      if slides_left.size > max_positions { return none }
    }

    frontier = further
  }

  Survey { surveyed: proof_only(site), board, slides_left }
}

// Returns a shortest sequence that bolts down every piece, or none if there isn't one.
pub fn Survey.solve(self, site: Site) -> List<Slide>? {
  proved require has_same_plan(site, @surveyed)

  var position = position_of(site.pieces.map(piece => set_of(piece.squares)))
  count = try @slides_left.get(position)
  var slides = List<Slide>()
  for left in reverse 0..count {
    var best: (Slide, Position)? = none
    @board.each_slide(position, (slide, next) => {
      is_loose = not @board.is_bolted(position, slide.piece)
      if best is none and is_loose and @slides_left.get(next) == left { best = (slide, next) }
    })

    (slide, next) = best else panic("the survey reached this position from a nearer one")
    slides.push(slide)
    position = next
  }

  slides
}

// Returns the site with its pieces as many slides from the plan as they can be, and none of them
// bolted down. Returns none if some piece is always bolted.
pub fn Survey.hardest_start(self, site: Site) -> Site? {
  proved require has_same_plan(site, @surveyed)
  claim if result is some(start) { has_same_plan(start, site) }

  position = try @slides_left.keys().last_where(each => @board.is_all_loose(each))
  var pieces = copy site.pieces
  for index, edit piece in pieces {
    // Bit numbers run in reading order, so one offset moves every square.
    offset = first_bit(position, index) - first_bit(@board.finished, index)
    piece.squares = piece.foundation.map(square => square_at(bit_of(square) + offset))
  }

  Site.new(site.lot, pieces) else panic("the search only reaches lawful positions")
}

fn Board.of(site: Site) -> Board {
  lot = site.lot
  row = (u64(1) << lot.width) - 1
  var ground: Squares = 0
  for index in 1..=lot.depth { ground |= row << (index * row_bits) }
  foundations = site.pieces.map(piece => set_of(piece.foundation))
  Board {
    ground: ground & ~set_of([lot.cottage]),
    doorstep: set_of([lot.doorstep()]),
    street_edge: row << (lot.depth * row_bits),
    shapes: foundations.map(squares => squares >> squares.trailing_zeros()),
    finished: position_of(foundations),
  }
}

// Visits each slide that there's room for and that leaves her a way out, with the position that it
// leads to. That includes the slides of bolted pieces, which the backward search has to lift.
fn Board.each_slide(self, position: Position, visit: fn(Slide, Position)) {
  var occupied: Squares = 0
  for piece in 0..@shapes.size { occupied |= @squares(position, piece) }
  for piece in 0..@shapes.size {
    start = @squares(position, piece)
    room = (@ground & ~occupied) | start
    for direction in Direction.all {
      var from = start, distance = 1
      loop {
        to = shifted(from, direction)
        if to & ~room != 0 or not @has_way_out(room & ~(from | to)) { break }
        visit(Slide { piece, direction, distance }, with_piece(position, piece, to))
        from = to
        distance += 1
      }
    }
  }
}

fn Board.has_way_out(self, free: Squares) -> Bool {
  var reached = @doorstep & free
  while reached & @street_edge == 0 {
    var grown = reached
    for direction in Direction.all { grown |= shifted(reached, direction) & free }
    if grown == reached { return false }
    reached = grown
  }

  true
}

fn Board.squares(self, position: Position, piece: Size) -> Squares {
  @shapes[piece] << first_bit(position, piece)
}

fn Board.is_bolted(self, position: Position, piece: Size) -> Bool {
  first_bit(position, piece) == first_bit(@finished, piece)
}

fn Board.is_all_loose(self, position: Position) -> Bool {
  every piece in 0..@shapes.size { not @is_bolted(position, piece) }
}

fn first_bit(position: Position, piece: Size) -> Int { Int((position >> (8 * piece)) & 0xff) }

fn with_piece(position: Position, piece: Size, squares: Squares) -> Position {
  (position & ~(u64(0xff) << (8 * piece))) | (u64(squares.trailing_zeros()) << (8 * piece))
}

fn position_of(pieces: [Squares]) -> Position {
  var position: Position = 0
  for piece, squares in pieces { position = with_piece(position, piece, squares) }
  position
}

fn set_of(squares: [Square]) -> Squares {
  var set: Squares = 0
  for square in squares { set |= u64(1) << bit_of(square) }

  set
}

fn bit_of(square: Square) -> Int { (square.row + 1) * row_bits + square.column }

fn square_at(bit: Int) -> Square { Square { column: bit % row_bits, row: bit / row_bits - 1 } }

inline fn shifted(squares: Squares, direction: Direction) -> Squares {
  match direction {
    :up => squares >> row_bits
    :down => squares << row_bits
    :left => squares >> 1
    :right => squares << 1
  }
}
