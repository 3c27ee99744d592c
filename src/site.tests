import ./sketch { sketch, try_sketch }

fn Site.push(edit self, piece: Size, direction: Direction, distance: Distance = 1) {
  @slide(Slide { piece, direction, distance })
}

// Returns every slide that the rules allow, with the site that it leads to. A slide that's refused
// can't be allowed by going further, so each direction is tried until the first refusal.
pub fn allowed_slides(site: Site) -> List<(Slide, Site)> {
  var allowed = List<(Slide, Site)>()
  for piece in 0..site.pieces.size {
    for direction in Direction.all {
      var slide = Slide { piece, direction, distance: 1 }
      loop {
        var next = copy site
        next.slide(slide) catch _ { break }
        allowed.push((slide, next))
        slide.distance += 1
      }
    }
  }

  allowed
}

test "a piece that stops on its foundation is bolted down, and one that crosses it isn't" {
  var site = sketch(["A.^ ..^", "... A..", "... ..."])
  site.push(0, :down, 2)
  expect not site.is_finished()
  site.push(0, :up)
  expect site.is_finished()
  expect site.push(0, each(Direction.all)) fails :bolted
}

test "another piece's foundation is ordinary ground" {
  var site = sketch(["AB^ B.^", "... ...", "... A.."])
  site.push(1, :down)
  site.push(0, :right)
  site.push(0, :left)
  expect not site.pieces[0].is_bolted()
}

test "a piece stops for the fence, the street, the cottage and other pieces" {
  start = sketch(["A.^. ..^.", "B... ....", ".... AB.."])
  var site = copy start
  expect site.push(0, :up) fails :leaves_lot
  expect site.push(1, :down, Int.max_value()) fails :leaves_lot
  expect site.push(0, :right, 3) fails :hits_cottage
  expect site.push(0, :down, 2) fails :hits_piece(1)
  expect site.push(2, :down) fails :no_such_piece
  expect site == start
}

test "a piece can't stop on the doorstep, or pass over it" {
  var site = sketch([".^. .^.", "A.. ..A", "... ..."])
  expect site.push(0, :right, each(1, 2)) fails :cuts_off_cottage
}

test "a piece can cross her path while she has another" {
  var site = sketch(["..^.. ..^..", "..... .....", "A.... ....A"])
  site.push(0, :right, 4)
  expect site.is_finished()
}

test "a piece can't close one path in the step that opens another" {
  var site = sketch(["^. ^.", ".. ..", "A. .A"])
  expect site.push(0, :right) fails :cuts_off_cottage
  expect try_sketch(["^. ^.", ".. ..", ".A .A"]) is not none
}

test "a site can't start with a misshapen piece, a shared square or no way out" {
  expect try_sketch(["AA^ A.^", "... A.."]) is none
  expect try_sketch(["AA^ A.^", "... ..."]) is none
  expect try_sketch([".^. .^.", "... ...", "AAA AAA"]) is none

  site = sketch(["A.^ ..^", "... A.."])
  expect Site.new(site.lot, site.pieces + site.pieces) is none
}
