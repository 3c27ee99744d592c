// The ground that never changes, and the resident's walk across it.

// Columns count from the left and rows from the back of the lot, both from 0.
pub data Square { column: Int, row: Int }

pub table Direction | columns: Int | rows: Int {
  up                | 0            | -1
  down              | 0            | 1
  left              | -1           | 0
  right             | 1            | 0
}

// The largest lot still fits in the search's 64-bit sets, with a fence around it.
pub type Width = Int where 1 <= it <= 7
pub type Depth = Int where 2 <= it <= 6

// The street runs along the whole of the last row, and the other three sides are fenced. The
// cottage's door faces the street.
pub data Lot { width: Width, depth: Depth, cottage: Square }
  where 0 <= cottage.column < width and 0 <= cottage.row < depth - 1

pub table opposite(direction: Direction) -> Direction {
  :up    => :down
  :down  => :up
  :left  => :right
  :right => :left
}

pub fn Square.moved(self, direction: Direction) -> Square {
  Square { column: @column + direction.columns, row: @row + direction.rows }
}

pub fn Lot.contains(self, square: Square) -> Bool {
  0 <= square.column < @width and 0 <= square.row < @depth
}

pub fn Lot.doorstep(self) -> Square { @cottage.moved(:down) }

// A square that a piece or the resident may stand on.
pub spec fn is_ground(lot: Lot, square: Square) -> Bool {
  0 <= square.column < lot.width and 0 <= square.row < lot.depth and square != lot.cottage
}

// She can't squeeze between two corners, so diagonal squares don't count.
pub spec fn share_a_side(a: Square, b: Square) -> Bool {
  (a.column - b.column).abs() + (a.row - b.row).abs() == 1
}

pub spec fn starts_at_door(lot: Lot, path: [Square]) -> Bool {
  path.size > 0
    and path[0].column == lot.cottage.column
    and path[0].row == lot.cottage.row + 1
    and (every square in path { is_ground(lot, square) })
    and (every i in 1..path.size { share_a_side(path[i - 1], path[i]) })
}

// A walk from the front door to the street, whatever pieces may be in its way.
pub spec fn leads_out(lot: Lot, path: [Square]) -> Bool {
  starts_at_door(lot, path) and path[path.size - 1].row == lot.depth - 1
}

pub spec fn avoids(path: [Square], blocked: [Square]) -> Bool {
  every square in path { not blocked.has(square) }
}

// Returns a shortest walk from the door to the street, or none if the cottage is cut off.
pub fn Lot.way_out(self, blocked: [Square]) -> List<Square>? {
  claim if result is some(path) { leads_out(self, path) and avoids(path, blocked) }
  claim if result is none {
    every path: List<Square> { not (leads_out(self, path) and avoids(path, blocked)) }
  }

  if blocked.has(@doorstep()) { return none }

  // routes[i] is the walk that ends at reached[i].
  var reached: List<Square> = [@doorstep()], routes: List<List<Square>> = [[@doorstep()]]
  var next: Size = 0
  while next < reached.size {
    invariant are_routes(self, blocked, routes, reached)

    // So if the loop ends, she's shut in among the squares that were reached.
    invariant every i in 0..next { is_explored(self, blocked, reached, reached[i]) }

    here = reached[next]
    if here.row == @depth - 1 { return routes[next] }
    neighbors = @open_neighbors(here, blocked)
    for at, square in neighbors {
      invariant every i in 0..at { reached.has(neighbors[i]) }

      if reached.has(square) { continue }
      reached.push(square)
      routes.push(routes[next] + [square])
    }

    next += 1
  }

  prove every path: List<Square> { not (leads_out(self, path) and avoids(path, blocked)) } by {
    stays_inside(self, blocked, reached, path, path.size - 1)
  }

  none
}

fn Lot.open_neighbors(self, here: Square, blocked: [Square]) -> List<Square> {
  claim every square: Square {
    result.has(square)
      == (share_a_side(here, square) and is_ground(self, square) and not blocked.has(square))
  }

  [here.moved(:down), here.moved(:left), here.moved(:right), here.moved(:up)].filter(
    square => @contains(square) and square != @cottage and not blocked.has(square)
  )
}

spec fn are_routes(lot: Lot, blocked: [Square], routes: [List<Square>], ends: [Square]) -> Bool {
  routes.size == ends.size and every i, route in routes {
    starts_at_door(lot, route) and avoids(route, blocked) and route[route.size - 1] == ends[i]
  }
}

// The square isn't at the street, and every step from it leads to a square that's been reached.
spec fn is_explored(lot: Lot, blocked: [Square], reached: [Square], from: Square) -> Bool {
  from.row != lot.depth - 1 and every to: Square {
    if share_a_side(from, to) and is_ground(lot, to) and not blocked.has(to) { reached.has(to) }
  }
}

// Once every square that's been reached is explored, no walk can leave them.
proof fn stays_inside(lot: Lot, blocked: [Square], reached: [Square], path: [Square], step: Int) {
  require reached.has(lot.doorstep())
  require every square in reached { is_explored(lot, blocked, reached, square) }
  claim if starts_at_door(lot, path) and avoids(path, blocked) and 0 <= step < path.size {
    reached.has(path[step])
  }

  if step > 0 { stays_inside(lot, blocked, reached, path, step - 1) }
}
