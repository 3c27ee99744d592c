// What would let the player down, and that it never happens. No code uses these proofs.
import ./game { Game }
import ./hints { best_solution }
import ./joining { count_of, route }
import ./site { Slide, is_hopeless, is_legal, is_slide }

// Nobody finishes in fewer slides than par.
pub proof fn par_is_never_beaten(game: Game) {
  claim if game.site.is_finished() { game.slide_count >= game.deal.par() }

  joining.joined_leads_there_too(game.deal.start, game.parts, game.site)
}

// The same route gets the same count, however the player splits its slides.
pub proof fn splitting_is_free(game: Game, other: Game) {
  require route(game.parts) == route(other.parts)
  claim game.slide_count == other.slide_count

  joining.counts_like_its_route(game.parts)
  joining.counts_like_its_route(other.parts)
}

// A save only needs the deal and the parts, since they decide where every piece stands.
pub proof fn parts_decide_the_site(game: Game, other: Game) {
  require other.deal.start == game.deal.start, other.parts == game.parts
  claim other.site == game.site

  site.has_one_end(game.deal.start, game.parts, game.site, other.site)
}

// A site isn't hopeless as it's dealt, so a restart always helps.
pub proof fn start_is_never_hopeless(game: Game) {
  claim if game.slide_count == 0 { not is_hopeless(game.site) }
}

// Following the hints never meets a refusal, a dead end or a circle.
pub proof fn hints_lead_on(game: Game, next: Game) {
  claim if best_solution(game) returns some(slides) and slides.first() is some(hint) {
    is_legal(game.site.lot, game.site.pieces, hint)
      and if is_slide(game.site, hint, next.site) and best_solution(next) returns answer {
        answer is some(rest) and rest.size < slides.size
      }
  }

  // They only run out when the site is finished.
  claim if best_solution(game) returns some(slides) { slides.is_empty() == game.site.is_finished() }

  site.solution_drops_first(game.site, next.site)
}

// Typing a hint never raises the count that the hints end with, so they do end with the lowest.
pub proof fn hints_keep_their_count(game: Game, next: Game) {
  claim if best_solution(game) returns some(slides)
      and slides.first() is some(hint)
      and is_slide(game.site, hint, next.site)
      and next.parts == game.parts + [hint]
      and best_solution(next) returns some(rest) {
    count_of(next.parts + rest) <= count_of(game.parts + slides)
  }

  site.solution_drops_first(game.site, next.site)
  prove every slides: List<Slide> {
    if slides.size > 0 and next.parts == game.parts + [slides[0]] {
      next.parts + slides[1..] == game.parts + slides
    }
  }
}
