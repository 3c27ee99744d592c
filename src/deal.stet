// Deals a site. It lays out a random plan, and backs the pieces as far from it as they'll go.
import random { Rng }
import ./lot { Depth, Lot, Square, Width }
import ./search { Survey }
import ./site {
  Kind, Piece, Site, Slide, has_one_end, has_same_plan, is_solution, leads_to, stops_at,
  takes_at_least,
}

pub table Level | width: Width | depth: Depth | piece_count: Size | min_par: Size | max_par: Size {
  easy          | 5            | 5            | 4                 | 7             | 11
  medium        | 6            | 5            | 6                 | 14            | 22
  hard          | 6            | 6            | 7                 | 26            | 60
}

// The same level and number always give the same site.
pub type SiteNumber = Int where it >= 1

// A plan with more positions than this is passed over, which keeps dealing quick.
const max_positions = 20_000

data Shape { kind: Kind, squares: List<Square> } where not squares.is_empty()

// Each is equally likely, so the slab is here twice.
const shapes: List<Shape> = [
  Shape.new(:beam, "##"),
  Shape.new(:beam, "#/#"),
  Shape.new(:beam, "###"),
  Shape.new(:beam, "#/#/#"),
  Shape.new(:slab, "##/##"),
  Shape.new(:slab, "##/##"),
  Shape.new(:stairs, "##/#."),
  Shape.new(:stairs, "##/.#"),
  Shape.new(:stairs, "#./##"),
  Shape.new(:stairs, ".#/##"),
  Shape.new(:stairs, ".##/##."),
  Shape.new(:stairs, "##./.##"),
]

pub type Deal {
  pub readonly level: Level,
  pub readonly number: SiteNumber,
  pub readonly start: Site,
  pub readonly solution: List<Slide>,
  pub readonly survey: Survey,
}
  claim is_solution(@start, @solution) and takes_at_least(@start, @solution.size)
  claim has_same_plan(@start, @survey.surveyed)
  claim every piece in @start.pieces { piece.squares != piece.foundation }
  claim @level.min_par <= @solution.size <= @level.max_par

// Any number can be dealt, but these are short enough to remember.
pub fn random_number() -> SiteNumber { 1 + Random.below(99_999) }

// Tries one plan after another until one makes a good puzzle.
pub fn Deal.new(level: Level, number: SiteNumber) -> Deal {
  // The search and the rules never disagree. Only random_plan and moves_footpath, with the helpers
  // that they call, are left to tests.
  claim never panics except [random_plan, Shape.places, moves_footpath, Square.moved]
  claim result.level == level and result.number == number

  var rng = random.stream(number, Int(level))
  loop {
    plan = random_plan(level, edit rng) else continue
    survey = Survey.of(plan, max_positions) else continue
    start = survey.hardest_start(plan) else continue
    solution = survey.solve(start) else panic("the start came from this survey")
    if not finishes(start, solution) { panic("the search and the rules disagree") }
    if level.min_par <= solution.size <= level.max_par and moves_footpath(start, solution) {
      return Deal { level, number, start, solution, survey }
    }
  }
}

pub fn Deal.par(self) -> Size {
  claim takes_at_least(@start, result)
  claim any slides: List<Slide> { is_solution(@start, slides) and slides.size == result }

  @solution.size
}

// Checks a solution by playing it through the rules.
pub fn finishes(start: Site, slides: [Slide]) -> Bool {
  claim result == is_solution(start, slides)

  var site = copy start
  for at, slide in slides {
    invariant leads_to(start, slides[..at], site)

    site.slide(slide) catch _ {
      prove every end: Site { not leads_to(start, slides, end) } by {
        stops_at(start, slides, at, site, end)
      }

      return false
    }
  }

  prove every end: Site {
    if leads_to(start, slides, end) { end == site }
  } by {
    has_one_end(start, slides, site, end)
  }

  site.is_finished()
}

// No one path stays clear all through these slides, so the player has to think about her.
fn moves_footpath(start: Site, slides: [Slide]) -> Bool {
  var places = start.pieces.map(piece => piece.squares)
  var trodden = places.flat_map(squares => squares)
  for slide in slides {
    for _ in 0..slide.distance {
      for edit square in places[slide.piece] { square = square.moved(slide.direction) }
      trodden.extend(places[slide.piece])
    }
  }

  start.lot.way_out(trodden) is none
}

// Returns a finished site, or none if a piece has nowhere to go.
fn random_plan(level: Level, edit rng: Rng) -> Site? {
  claim if result is some(plan) {
    every piece in plan.pieces { piece.foundation.size > 0 }
  }

  cottage = Square { column: rng.between(1, level.width - 2), row: rng.between(0, 1) }
  lot = Lot { width: level.width, depth: level.depth, cottage }
  var pieces = List<Piece>(), taken: List<Square> = [cottage]
  for _ in 0..level.piece_count {
    shape = shapes[rng.below(shapes.size)]
    var places = shape.places(lot, taken)
    rng.shuffle(edit places)
    place = try places.first_where(squares => lot.way_out(copy taken + squares) is not none)
    taken.extend(place)
    pieces.push(Piece { kind: shape.kind, squares: place, foundation: place })
  }

  Site.new(lot, pieces) else panic("each piece was put where it breaks no rule")
}

// A slash ends each row of the picture.
fn Shape.new(kind: Kind, picture: Str) -> Shape {
  var squares = List<Square>()
  for row, line in picture.split('/').list() {
    for column, symbol in line.bytes {
      if symbol == '#' { squares.push(Square { column, row }) }
    }
  }

  Shape { kind, squares }
}

// Returns each set of free squares that the shape fits on.
fn Shape.places(self, lot: Lot, taken: [Square]) -> List<List<Square>> {
  claim every place in result { place.size > 0 }

  var places = List<List<Square>>()
  for top in 0..lot.depth {
    for left in 0..lot.width {
      place = @squares.map(square => Square { column: left + square.column, row: top + square.row })
      if place.all(square => lot.contains(square) and not taken.has(square)) { places.push(place) }
    }
  }

  places
}
