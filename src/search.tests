import ./deal { Deal }
import ./site { allowed_slides }
import ./sketch { sketch }

fn survey_of(site: Site) -> Survey {
  Survey.of(site, 100_000) else panic("the site is too large for a test")
}

fn solution(site: Site) -> List<Slide>? { survey_of(site).solve(site) }

// The plain version searches forward, and only knows the rules through Site.slide. It returns every
// site that a player can reach, with the sites that are one slide on from it.
fn plain_moves(start: Site) -> List<(Site, List<Size>)> {
  var sites: List<Site> = [start], moves = List<(Site, List<Size>)>()
  var numbers: Map<List<Piece>, Size> = Map.of_pairs([(start.pieces, 0)])
  while moves.size < sites.size {
    site = sites[moves.size]
    var targets = List<Size>()
    for (_, next) in allowed_slides(site) {
      number = numbers.get_or_insert(next.pieces, sites.size)
      if number == sites.size { sites.push(next) }
      targets.push(number)
    }

    moves.push((site, targets))
  }

  moves
}

// Returns the fewest slides that finish each of those sites, or none for one that's hopeless.
fn plain_fewest(moves: [(Site, List<Size>)]) -> List<Int?> {
  var fewest: List<Int?> = moves.map(((site, _)) => if site.is_finished() { 0 } else { none })
  var count = 0
  while fewest.has(count) {
    for i, (_, targets) in moves {
      if fewest[i] is none and targets.any(j => fewest[j] == count) { fewest[i] = count + 1 }
    }

    count += 1
  }

  fewest
}

// Expects the same answer from every position. Returns those answers, with the start's first.
fn compare_with_plain(survey: Survey, start: Site) -> List<Int?> {
  moves = plain_moves(start)
  fewest = plain_fewest(moves)
  expect fewest[0] is not none
  for i, (site, _) in moves {
    slides = survey.solve(site)
    expect slides.map(found => Int(found.size)) == fewest[i]
    var played = copy site
    for slide in slides else [] { played.slide(slide) }
    expect played.is_finished() == (slides is not none)
  }

  fewest
}

fn expect_agreement(start: Site) { _ = compare_with_plain(survey_of(start), start) }

test "from every position that a player can reach, it agrees with a plain search" {
  expect_agreement(sketch([
    "AA^.. C.^..",
    "A...B .B...",
    "..... .....",
    "..... ...AA",
    "C.... ...A.",
  ]))
  expect_agreement(sketch([
    ".A... ...CC",
    "B^... .^..B",
    "B.... A...B",
    "..... .....",
    "..CC. .....",
  ]))
}

test "it agrees with the plain search on easy sites" {
  deal = Deal.new(:easy, each(1..=8))
  expect compare_with_plain(deal.survey, deal.start)[0] == deal.par()
}

test "it agrees with the plain search on medium sites, which can become hopeless" {
  set_time_limit(120s)
  deal = Deal.new(:medium, each(1..=8))
  fewest = compare_with_plain(deal.survey, deal.start)
  expect fewest[0] == deal.par() and fewest.has(none)
}

// These have the fewest positions of the first dozen, from 883 to 4,201. Site 12's par is 60.
test "it agrees with the plain search on hard sites, which can become hopeless" {
  set_time_limit(120s)
  deal = Deal.new(:hard, each(2, 5, 6, 9, 12))
  fewest = compare_with_plain(deal.survey, deal.start)
  expect fewest[0] == deal.par() and fewest.has(none)
}

test "pieces don't wrap around the edges of the largest lot" {
  expect_agreement(sketch([
    "A...... ......A",
    "....... .......",
    "...^... ...^...",
    "....... .......",
    "...BBBB BBBB...",
    "...BBBB BBBB...",
  ]))
}

test "a piece that's bolted down too early can make a site hopeless" {
  var site = sketch([".^.. A^..", ".... B...", "BA.. ....", ".... ...."])
  expect solution(site)?.size == 4
  site.slide(Slide { piece: 1, direction: :up, distance: 1 })
  expect solution(site) is none
}

test "a survey gives up past its limit" {
  site = sketch(["A.^ ..^", "... A.."])
  expect Survey.of(site, 4) is not none
  expect Survey.of(site, 3) is none
}

test "a plan that breaks a rule has no survey" {
  site = sketch(["A.^ A.^", "B.. .B.", "... ..."])
  on_cottage = Square { column: 2, row: 0 }
  on_doorstep = Square { column: 2, row: 1 }
  on_another = site.pieces[1].foundation[0]
  in_street = Square { column: 0, row: 3 }

  var pieces = copy site.pieces
  pieces[0].foundation = [each(on_cottage, on_doorstep, on_another, in_street)]
  odd = Site.new(site.lot, pieces) else panic("the pieces break no rule where they stand")
  expect Survey.of(odd, 100) is none
}
