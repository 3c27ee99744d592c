// Lets a test draw the site that it needs.
import ./lot { Lot, Square }
import ./site { Piece, Site }

// A sketch has the site on the left and the plan on the right, as in "A^. .^A". The cottage is ^,
// and the pieces are A, B and so on. Returns none if the site breaks a rule.
pub fn try_sketch(rows: [Str]) -> Site? {
  width = rows[0].size / 2
  lot = Lot { width, depth: rows.size, cottage: squares_marked(rows, '^', 0)[0] }
  var pieces = List<Piece>()
  for letter in "ABCDEFGH".bytes {
    squares = squares_marked(rows, letter, 0)
    if squares.is_empty() { break }
    pieces.push(Piece { kind: :beam, squares, foundation: squares_marked(rows, letter, 1) })
  }

  Site.new(lot, pieces)
}

pub fn sketch(rows: [Str]) -> Site { try_sketch(rows) else panic("the sketch breaks a rule") }

fn squares_marked(rows: [Str], mark: u8, side: Int) -> List<Square> {
  var squares = List<Square>()
  for row, line in rows {
    for column, symbol in line.split(' ').list()[side].bytes {
      if symbol == mark { squares.push(Square { column, row }) }
    }
  }

  squares
}
