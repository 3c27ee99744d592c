import ./sketch { sketch }

test "a deal starts with every piece loose, and its solution finishes it" (
  level: Level,
  number: SiteNumber,
) {
  deal = Deal.new(level, number)
  expect deal.start.pieces.size == level.piece_count
  expect not deal.start.pieces.any(piece => piece.is_bolted())
  expect level.min_par <= deal.par() <= level.max_par

  var site = copy deal.start
  for slide in deal.solution { site.slide(slide) }
  expect site.pieces.all(piece => piece.squares == piece.foundation)
}

test "a site's number decides what's dealt" {
  expect Deal.new(:easy, 5).start == Deal.new(:easy, 5).start
  expect Deal.new(:easy, 5).start != Deal.new(:easy, 6).start
}

test "the check refuses a sequence that stops short, cuts her off or moves a bolted piece" {
  site = sketch(["..^.. ..^..", "A.... .....", "..... ....A"])
  down = Slide { piece: 0, direction: :down, distance: 1 }
  across = Slide { piece: 0, direction: :right, distance: 4 }
  expect finishes(site, [down, across])
  expect not finishes(site, [down])
  expect not finishes(site, [across, down])
  expect not finishes(site, [down, across, Slide { ..down, direction: :up }, down])
}

test "a solution only counts as moving her path if no path stays clear" {
  site = sketch(["..^.. ..^..", "..... .....", "A.... ....A"])
  expect moves_footpath(site, [Slide { piece: 0, direction: :right, distance: 4 }])
  expect not moves_footpath(site, [Slide { piece: 0, direction: :right, distance: 3 }])
}
