import ./sketch { sketch }

test "a deal starts with every piece loose, and its solution finishes it" (
  level: Level,
  number: SiteNumber,
) {
  deal = Deal.new(level, number)
  expect deal.start.pieces.size == level.piece_count
  expect not deal.start.pieces.any(piece => piece.is_bolted())
  expect level.min_par <= deal.par() <= level.max_par

  var site = copy deal.start
  for slide in deal.solution { site.slide(slide) }
  expect site.pieces.all(piece => piece.squares == piece.foundation)
}

test "a site's number decides what's dealt" {
  expect Deal.new(:easy, 5).start == Deal.new(:easy, 5).start
  expect Deal.new(:easy, 5).start != Deal.new(:easy, 6).start
}

// A sketch makes every piece a beam, so the kinds are given apart.
fn expect_dealt(deal: Deal, kinds: [Kind], rows: [Str]) {
  sketched = sketch(rows)
  expect deal.start.lot == sketched.lot
  expect deal.start.pieces.map(piece => piece.kind) == kinds
  expect deal.start.pieces.map(piece => Piece { ..piece, kind: :beam }) == sketched.pieces
}

// test/same_sites.py pins many more, by a digest.
test "site 12 of each level is the one that it has always been" {
  expect_dealt(
    Deal.new(:easy, 12),
    [:beam, :beam, :stairs, :stairs],
    [
      "..... ...AA",
      ".^.AA .^BB.",
      "...BB ..CDD",
      ".C.DD .CC.D",
      "CC..D .....",
    ],
  )
  expect_dealt(
    Deal.new(:medium, 12),
    [:beam, :stairs, :stairs, :beam, :beam, :stairs],
    [
      "DDD.F. .AADDD",
      ".AA^FF BB.^F.",
      ".BB..E B...FF",
      "CB...E E.C...",
      "CC.... E.CC..",
    ],
  )
  expect_dealt(
    Deal.new(:hard, 12),
    [:stairs, :stairs, :stairs, :slab, :stairs, :beam, :beam],
    [
      "DDGFFF C.FFF.",
      "DDG.^. CC..^G",
      "C....E DDB..G",
      "CCA.EE DDBB..",
      "BAA... ..E.A.",
      "BB.... .EEAA.",
    ],
  )
}

test "the check refuses a sequence that stops short, cuts her off or moves a bolted piece" {
  site = sketch(["..^.. ..^..", "A.... .....", "..... ....A"])
  down = Slide { piece: 0, direction: :down, distance: 1 }
  across = Slide { piece: 0, direction: :right, distance: 4 }
  expect finishes(site, [down, across])
  expect not finishes(site, [down])
  expect not finishes(site, [across, down])
  expect not finishes(site, [down, across, Slide { ..down, direction: :up }, down])
}

test "a solution only counts as moving her path if no path stays clear" {
  site = sketch(["..^.. ..^..", "..... .....", "A.... ....A"])
  expect moves_footpath(site, [Slide { piece: 0, direction: :right, distance: 4 }])
  expect not moves_footpath(site, [Slide { piece: 0, direction: :right, distance: 3 }])
}
