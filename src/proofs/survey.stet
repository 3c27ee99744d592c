// What the search does, in terms of bits alone. encoding.stet says what the bits stand for, and
// rules.stet ties them to the real rules.
part of search

spec fn one_step(squares: Squares, direction: Direction) -> Squares {
  match direction {
    :up => squares >> 8
    :down => squares <<% 8
    :left => squares >> 1
    :right => squares <<% 1
  }
}

spec fn stepped(squares: Squares, direction: Direction, steps: Int) -> Squares {
  if steps <= 0 { squares } else { one_step(stepped(squares, direction, steps - 1), direction) }
}

spec fn bit_offset(direction: Direction, steps: Int) -> Int {
  match direction {
    :up => -8 * steps
    :down => 8 * steps
    :left => -steps
    :right => steps
  }
}

proof fn steps_bit(set: Squares, direction: Direction, k: Int) {
  claim has_bit(one_step(set, direction), k)
    == (0 <= k < 64 and has_bit(set, k - bit_offset(direction, 1)))

  shifts_up(set, 1, k)
  shifts_up(set, 8, k)
  shifts_down(set, 1, k)
  shifts_down(set, 8, k)
}

proof fn steps_bits(set: Squares, direction: Direction, steps: Int, k: Int) {
  require steps >= 0
  claim has_bit(stepped(set, direction, steps), k)
    == (0 <= k < 64 and has_bit(set, k - bit_offset(direction, steps)))

  if steps > 0 {
    steps_bit(stepped(set, direction, steps - 1), direction, k)
    steps_bits(set, direction, steps - 1, k - bit_offset(direction, 1))
  }
}

// The squares that a piece stands on.
spec fn placed(board: Board, position: Position, piece: Int) -> Squares {
  first = byte_at(position, piece)
  if 0 <= piece < board.shapes.size and first < 64 { board.shapes[piece] <<% first } else { 0 }
}

spec fn is_home(board: Board, position: Position, piece: Int) -> Bool {
  byte_at(position, piece) == byte_at(board.finished, piece)
}

// The squares that the first so many pieces stand on.
spec fn occupied_by(board: Board, position: Position, count: Int) -> Squares {
  if count <= 0 { return 0 }
  occupied_by(board, position, count - 1) | placed(board, position, count - 1)
}

spec fn room_for(board: Board, position: Position, piece: Int) -> Squares {
  (board.ground & ~occupied_by(board, position, board.shapes.size)) | placed(board, position, piece)
}

// These squares have her doorstep if it's free, don't reach the street, and can't be left.
spec fn shuts_in(board: Board, free: Squares, inside: Squares) -> Bool {
  board.doorstep & free & ~inside == 0
    and inside & board.street_edge == 0
    and is_closed(inside, free)
}

spec fn is_closed(inside: Squares, free: Squares) -> Bool {
  every direction: Direction { one_step(inside, direction) & free & ~inside == 0 }
}

spec fn is_cut_off(board: Board, free: Squares) -> Bool {
  any inside: Squares { shuts_in(board, free, inside) }
}

// These squares, and the free ones that are a step from them.
spec fn spread(squares: Squares, free: Squares) -> Squares {
  vertical = one_step(squares, :up) | one_step(squares, :down)
  squares | ((vertical | one_step(squares, :left) | one_step(squares, :right)) & free)
}

// Spreading never leaves the squares that shut her in, and only stops once it has no way on.
proof fn spreads_inside(board: Board, free: Squares, reached: Squares) {
  claim every inside: Squares {
    if shuts_in(board, free, inside) and reached & ~inside == 0 {
      spread(reached, free) & ~inside == 0
    }
  } by {
    stops_spreading(inside, free)
    spreads_no_further(reached, inside, free)
  }

  claim if spread(reached, free) == reached { is_closed(reached, free) }
}

proof fn stops_spreading(squares: Squares, free: Squares) {
  claim is_closed(squares, free) == (spread(squares, free) == squares)

  up = one_step(squares, :up) & free & ~squares
  down = one_step(squares, :down) & free & ~squares
  left = one_step(squares, :left) & free & ~squares
  right = one_step(squares, :right) & free & ~squares
  prove (spread(squares, free) == squares)
    == (up == 0 and down == 0 and left == 0 and right == 0) by bits
}

proof fn spreads_no_further(part: Squares, whole: Squares, free: Squares) {
  require part & ~whole == 0
  claim spread(part, free) & ~spread(whole, free) == 0

  is_subset(spread(part, free), spread(whole, free))
}

// The first step is number 0.
spec fn allows_step(
  board: Board,
  position: Position,
  piece: Int,
  direction: Direction,
  step: Int,
) -> Bool {
  room = room_for(board, position, piece)
  from = stepped(placed(board, position, piece), direction, step)
  to = stepped(placed(board, position, piece), direction, step + 1)
  to & ~room == 0 and not is_cut_off(board, room & ~(from | to))
}

spec fn allows(board: Board, position: Position, slide: Slide) -> Bool {
  slide.piece < board.shapes.size and every step in 0..slide.distance {
    allows_step(board, position, slide.piece, slide.direction, step)
  }
}

// The position that a slide leads to.
spec fn after(board: Board, position: Position, slide: Slide) -> Position {
  squares = stepped(placed(board, position, slide.piece), slide.direction, slide.distance)
  with_byte(position, slide.piece, squares.trailing_zeros())
}

// The list has every slide that the board allows this piece in this direction.
spec fn has_moves(
  board: Board,
  position: Position,
  piece: Int,
  direction: Direction,
  moves: [Move],
) -> Bool {
  every slide: Slide {
    if slide.piece == piece and slide.direction == direction and allows(board, position, slide) {
      moves.has((slide, after(board, position, slide)))
    }
  }
}

spec fn has_piece_moves(board: Board, position: Position, piece: Int, moves: [Move]) -> Bool {
  every direction: Direction { has_moves(board, position, piece, direction, moves) }
}

spec fn are_allowed(board: Board, position: Position, moves: [Move]) -> Bool {
  every move in moves {
    allows(board, position, move.0) and move.1 == after(board, position, move.0)
  }
}

// Each position that's one slide before this one has been found, and takes at most one slide more.
spec fn is_explored(
  board: Board,
  slides_left: Map<Position, Size>,
  position: Position,
  left: Int,
) -> Bool {
  every slide: Slide {
    earlier = after(board, position, slide)
    if allows(board, position, slide) and not is_home(board, earlier, slide.piece) {
      slides_left.get(earlier) is some(count) and count <= left + 1
    }
  }
}

// Nothing is changed or lost, and each new position has this count and is in the list.
spec fn only_adds(
  old_map: Map<Position, Size>,
  old_list: [Position],
  count: Int,
  map: Map<Position, Size>,
  list: [Position],
) -> Bool {
  (every position, left in old_map { map.get(position) == left })
    and (every position in old_list { list.has(position) })
    and every position, left in map {
      old_map.get(position) == left or left == count and list.has(position)
    }
}

proof fn stays_explored(board: Board, old_map: Map<Position, Size>, map: Map<Position, Size>) {
  require every position, left in old_map { map.get(position) == left }
  claim every position, left in old_map {
    if is_explored(board, old_map, position, left) { is_explored(board, map, position, left) }
  }
}
