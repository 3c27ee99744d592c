// Chooses the slide that a hint suggests.
part proofs/hints

import ./deal { finishes }
import ./game { Game }
import ./joining { carries_on, count_of }
import ./site { Site, Slide, is_hopeless, is_solution, takes_at_least }

// Returns a shortest sequence that finishes the site from here, or none if it's hopeless. The hint
// is its first slide. It prefers one that joins the last, since that slide is free.
pub fn best_solution(game: Game) -> List<Slide>? {
  claim never panics
  claim if result is some(slides) {
    is_solution(game.site, slides) and takes_at_least(game.site, slides.size)
  }

  claim if result is some(slides) { ends_with_lowest_count(game.parts, game.site, slides) }
  claim if result is some(slides) { joins_if_it_can(game.parts, game.site, slides) }
  claim (result is none) == is_hopeless(game.site)

  shortest = try game.deal.survey.solve(game.site)
  slides = joining_solution(game, shortest.size) else shortest
  if not finishes(game.site, slides) { panic("the search and the rules disagree") }
  proof joining_costs_least(game.parts, game.site, slides)
  slides
}

// Returns a solution of this size whose first slide joins the last, and is as short as it can be.
fn joining_solution(game: Game, size: Size) -> List<Slide>? {
  proved require takes_at_least(game.site, size)
  claim never panics
  claim if result is some(slides) { is_joining_solution(game.parts, game.site, slides, size) }
  claim every other: List<Slide> {
    if is_joining_solution(game.parts, game.site, other, size) {
      result is some(slides) and slides[0].distance <= other[0].distance
    }
  }

  last = try game.parts.last()
  proof site.fits_the_lot(game.site)
  for distance in 1..max(game.site.lot.width, game.site.lot.depth) {
    invariant every other: List<Slide> {
      if is_joining_solution(game.parts, game.site, other, size) { other[0].distance >= distance }
    }

    first = Slide { ..last, distance }
    var next = copy game.site

    // No solution begins with a slide that's refused.
    proof site.solution_drops_first(game.site, next)
    next.slide(first) catch _ { continue }

    // The rest of one that begins this way is a solution too.
    proof site.solution_drops_first(game.site, next)
    rest = game.deal.survey.solve(next) else continue
    proof site.solution_adds_first(game.site, first, next, rest)
    if rest.size < size { return [first] + rest }
  }

  none
}

// The rest of this file defines the terms that claims use.

// After these parts, no other way of finishing the site ends with a lower count.
spec fn ends_with_lowest_count(parts: [Slide], site: Site, slides: [Slide]) -> Bool {
  every other: List<Slide> {
    if is_solution(site, other) { count_of(parts + slides) <= count_of(parts + other) }
  }
}

spec fn is_joining_solution(parts: [Slide], site: Site, slides: [Slide], size: Int) -> Bool {
  is_solution(site, slides) and slides.size == size and size > 0 and carries_on(parts, slides[0])
}

// If a solution of this size can begin by joining the last part, this one does, and goes no
// further.
spec fn joins_if_it_can(parts: [Slide], site: Site, slides: [Slide]) -> Bool {
  every other: List<Slide> {
    if is_joining_solution(parts, site, other, slides.size) {
      carries_on(parts, slides[0]) and slides[0].distance <= other[0].distance
    }
  }
}
