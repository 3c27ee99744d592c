// Draws the site as it stands, beside the plan of where each piece belongs.
import ./lot { Direction, Lot, Square }
import ./site { Piece, Site }

const panel_gap = "     "

// The box-drawing character for a corner. Its index has a bit for each line that meets there: 1 for
// up, 2 for down, 4 for left and 8 for right.
const corners: List<Char> = "·╵╷│╴┘┐┤╶└┌├─┴┬┼".char_list()

// A line is drawn between two squares that have different owners.
type Owner = neighbors | ground | cottage | piece(Size)

// A square is three characters wide, and shows its mark between two of its fill.
data Tile { owner: Owner, mark: Char = ' ', fill: Char = ' ' }

type Panel { lot: Lot, tiles: Map<Square, Tile> }

pub fn piece_letter(index: Size) -> Char { Char(u8(Int('A') + index)) }

fn foundation_letter(index: Size) -> Char { piece_letter(index).lower_ascii() }

pub fn draw(site: Site) -> List<Text> {
  left = site_panel(site).lines("The site")
  right = plan_panel(site).lines("The plan")
  List.filled_by(left.size, i => "{left[i]}{panel_gap}{right[i]}".trim_end())
}

fn site_panel(site: Site) -> Panel {
  var panel = Panel.new(site.lot)
  for square in site.footpath() { panel.tiles[square].fill = '░' }
  for index, piece in site.pieces {
    for square in piece.foundation { panel.tiles[square].mark = foundation_letter(index) }
  }

  for index, piece in site.pieces {
    panel.lay(piece.squares, piece_tile(index, piece, piece_letter(index)))
  }

  panel
}

fn plan_panel(site: Site) -> Panel {
  var panel = Panel.new(site.lot)
  for index, piece in site.pieces {
    panel.lay(piece.foundation, piece_tile(index, piece, foundation_letter(index)))
  }

  panel
}

fn piece_tile(index: Size, piece: Piece, mark: Char) -> Tile {
  Tile { owner: :piece(index), mark, fill: if piece.is_bolted() { '#' } else { ' ' } }
}

fn Panel.new(lot: Lot) -> Panel {
  var tiles = Map<Square, Tile>()
  for row in 0..lot.depth {
    for column in 0..lot.width { tiles[Square { column, row }] = Tile { owner: :ground } }
  }

  tiles[lot.cottage] = Tile { owner: :cottage }
  Panel { lot, tiles }
}

fn Panel.lay(edit self, squares: [Square], tile: Tile) {
  for square in squares { @tiles[square] = tile }
}

// The street counts as ground, so that no fence is drawn along it.
fn Panel.tile(self, square: Square) -> Tile {
  if @lot.contains(square) { return @tiles[square] }
  Tile { owner: if square.row == @lot.depth { :ground } else { :neighbors } }
}

// All of the lines have the same number of characters.
fn Panel.lines(self, title: Str) -> List<Text> {
  length = 4 * @lot.width + 1
  var lines: List<Text> = [title.pad_end(length)]
  for row in 0..=@lot.depth {
    lines.push(@line_above(row))
    if row < @lot.depth { lines.push(@line_through(row)) }
  }

  lines.push("= street ".pad_end(length, '='))
  lines
}

fn Panel.line_above(self, row: Int) -> Text {
  var line = ""
  for column in 0..=@lot.width {
    square = Square { column, row }
    line.push_char(@top_left_corner(square))
    if column == @lot.width { break }
    line.add(if square == @lot.doorstep() { "─∩─" } else { "{@side(square, :up)}".repeat(3) })
  }

  line
}

fn Panel.line_through(self, row: Int) -> Text {
  var line = ""
  for column in 0..=@lot.width {
    square = Square { column, row }
    line.push_char(@side(square, :left))
    if column == @lot.width { break }
    tile = @tile(square)
    mark = if tile.mark == ' ' { tile.fill } else { tile.mark }
    line.add(if tile.owner is :cottage { `/^\` } else { "{tile.fill}{mark}{tile.fill}" })
  }

  line
}

fn Panel.has_line(self, square: Square, side: Direction) -> Bool {
  beyond = square.moved(side)
  (@lot.contains(square) or @lot.contains(beyond)) and @tile(square).owner != @tile(beyond).owner
}

fn Panel.side(self, square: Square, side: Direction) -> Char {
  if @has_line(square, side) {
    return if side is :up | :down { '─' } else { '│' }
  }

  fill = @tile(square).fill
  if fill == @tile(square.moved(side)).fill { fill } else { ' ' }
}

// On open ground a corner is a dot, which helps the player to count squares.
fn Panel.top_left_corner(self, square: Square) -> Char {
  opposite = square.moved(:up).moved(:left)
  var lines = 0
  if @has_line(opposite, :right) { lines += 1 }
  if @has_line(square, :left) { lines += 2 }
  if @has_line(opposite, :down) { lines += 4 }
  if @has_line(square, :up) { lines += 8 }

  tile = @tile(square)
  if lines == 0 and tile.owner is :piece(_) { tile.fill } else { corners[lines] }
}
