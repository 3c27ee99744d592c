import ./deal { Deal }
import ./sketch { sketch }

fn solution(site: Site) -> List<Slide>? {
  survey = Survey.of(site, 100_000) else panic("the site is too large for a test")
  survey.solve(site)
}

// The plain version searches forward, and only knows the rules through Site.slide. It returns every
// site that a player can reach, with the sites that are one slide on from it.
fn plain_moves(start: Site) -> List<(Site, List<Size>)> {
  var sites: List<Site> = [start], moves = List<(Site, List<Size>)>()
  var numbers: Map<List<Piece>, Size> = Map.of_pairs([(start.pieces, 0)])
  while moves.size < sites.size {
    site = sites[moves.size]
    var targets = List<Size>()
    for piece in 0..site.pieces.size {
      for direction in Direction.all {
        for distance in 1..=7 {
          var next = copy site
          next.slide(Slide { piece, direction, distance }) catch _ { continue }
          number = numbers.get_or_insert(next.pieces, sites.size)
          if number == sites.size { sites.push(next) }
          targets.push(number)
        }
      }
    }

    moves.push((site, targets))
  }

  moves
}

fn expect_agreement(start: Site) {
  moves = plain_moves(start)
  var fewest: List<Int?> = moves.map(((site, _)) => if site.is_finished() { 0 } else { none })
  for count in 0..moves.size {
    for i, (_, targets) in moves {
      if fewest[i] is none and targets.any(j => fewest[j] == count) { fewest[i] = count + 1 }
    }
  }

  expect fewest[0] is not none
  survey = Survey.of(start, 100_000) else panic("the site is too large for a test")
  for i, (site, _) in moves {
    slides = survey.solve(site)
    expect slides.map(found => Int(found.size)) == fewest[i]
    var played = copy site
    for slide in slides else [] { played.slide(slide) }
    expect played.is_finished() == (slides is not none)
  }
}

test "from every position that a player can reach, it agrees with a plain search" {
  expect_agreement(sketch([
    "AA^.. C.^..",
    "A...B .B...",
    "..... .....",
    "..... ...AA",
    "C.... ...A.",
  ]))
  expect_agreement(sketch([
    ".A... ...CC",
    "B^... .^..B",
    "B.... A...B",
    "..... .....",
    "..CC. .....",
  ]))
}

test "it agrees with the plain search on sites that are dealt" {
  expect_agreement(Deal.new(:easy, each(1..=8)).start)
}

test "pieces don't wrap around the edges of the largest lot" {
  expect_agreement(sketch([
    "A...... ......A",
    "....... .......",
    "...^... ...^...",
    "....... .......",
    "...BBBB BBBB...",
    "...BBBB BBBB...",
  ]))
}

test "a piece that's bolted down too early can make a site hopeless" {
  var site = sketch([".^.. A^..", ".... B...", "BA.. ....", ".... ...."])
  expect solution(site)?.size == 4
  site.slide(Slide { piece: 1, direction: :up, distance: 1 })
  expect solution(site) is none
}

test "a survey gives up past its limit" {
  site = sketch(["A.^ ..^", "... A.."])
  expect Survey.of(site, 4) is not none
  expect Survey.of(site, 3) is none
}
