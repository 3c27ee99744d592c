// One player's attempt at one deal.
//
// Each move that the player types is a part. A slide is what counts: one part, or several in a row
// that move the same piece the same way. The rules judge a part as they would a slide, so both have
// the type Slide.
import ./deal { Deal, finishes }
import ./joining {
  are_first_slides, carries_on, count_of, is_whole, join, joined, joins_last, route,
}
import ./site {
  Site, Slide, has_same_plan, is_hopeless, is_legal, is_outcome, is_slide, is_solution,
  keeps_bolted_pieces, leads_to, takes_at_least,
}

pub type Game {
  pub readonly deal: Deal,
  pub readonly site: Site,
  // These aren't joined into slides, since undo takes back one part at a time.
  pub readonly parts: List<Slide>,
  pub readonly slide_count: Size,  // How many slides those parts make up.
  // The most of those slides that a restart can keep, and still leave the site finishable.
  pub readonly safe_count: Size,
}
  // The site is always what the parts have made of the one that was dealt.
  claim leads_to(@deal.start, @parts, @site)
  // So the deal's survey, which hints and "hopeless" come from, still applies to it.
  claim has_same_plan(@site, @deal.survey.surveyed)
  claim @slide_count == count_of(@parts)
  claim is_safe_count(@deal.start, @parts, @safe_count)
  claim every method except [restart] { keeps_bolted_pieces((old self).site.pieces, @site.pieces) }
  claim every method { identical(@deal, (old self).deal) }

pub type CannotUndo = no_slides | bolted

pub fn Game.new(take deal: Deal) -> Game {
  claim identical(result.deal, old deal) and result.site == result.deal.start
  claim result.slide_count == 0

  Game { site: deal.start, deal, parts: [], slide_count: 0, safe_count: 0 }
}

// The safe count already records this, so there's no need to search or to work out a hint.
pub fn Game.is_hopeless(self) -> Bool {
  claim result == is_hopeless(@site)

  proof is_safe_so_far(@deal.start, @parts, @safe_count, @site)
  @safe_count < @slide_count
}

// Returns the slides that count, each with its parts joined.
pub fn Game.slides(self) -> List<Slide> {
  claim result == joined(@parts) and result.size == @slide_count

  // Typing them as they're listed would give this very site.
  claim leads_to(@deal.start, result, @site)

  proof joining.joined_leads_there_too(@deal.start, @parts, @site)
  join(@parts)
}

// A part that joins the last one adds nothing to the count, and nor does one that's refused.
pub fn Game.add_part(edit self, part: Slide) {
  claim succeeds == is_legal(old @site.lot, old @site.pieces, part)
  claim if succeeds { is_outcome(old @site.pieces, part, @site.pieces) }
  claim if fails { identical(self, old self) }
  claim @site.lot == old @site.lot
  claim if succeeds { @parts == old @parts + [part] }
  claim @slide_count
    == old @slide_count + if succeeds and not carries_on(old @parts, part) { 1 } else { 0 }

  spec before = @site
  was_hopeless = @is_hopeless()
  @site.slide(part)
  if not joins_last(@parts, part) { @slide_count += 1 }
  @parts.push(part)
  proof site.only_bolts_end_hope(before, part, @site)

  // Any part can be undone unless it bolts a piece, so no other kind can make the site hopeless.
  is_fatal = @site.pieces[part.piece].is_bolted() and @deal.survey.solve(@site) is none

  // A restart keeps whole slides, so it has to drop any parts that a fatal one has joined.
  if not was_hopeless {
    @safe_count = if is_fatal { @slide_count - 1 } else { @slide_count }
  }

  proof after_push(@deal.start, old @parts, before, part, @site, old @safe_count, @safe_count)
}

// Takes back the last part. That goes through the rules too, so it can't lift a bolted piece.
pub fn Game.undo(edit self) {
  claim never panics
  claim if (old @parts).last() is some(last) {
    if (old @site).pieces[last.piece].is_bolted() {
      fails :bolted
    } else {
      // The piece is back where that part took it from, and nothing else has moved.
      succeeds and is_slide(@site, last, old @site) and @parts + [last] == old @parts
    }
  } else {
    fails :no_slides
  }

  // No other site fits that, so it's the very one that the player had.
  claim if succeeds and (old @parts).last() is some(last) {
    every before: Site {
      if is_slide(before, last, old @site) { @site == before }
    }
  }

  claim if fails { identical(self, old self) }
  claim if succeeds and (old @parts).last() is some(last) {
    @slide_count == old @slide_count - if carries_on(@parts, last) { 0 } else { 1 }
  }

  last = @parts.last() else fail CannotUndo.no_slides
  proof site.can_be_undone(@site, last)
  @site.slide(last.reversed()) catch refusal {
    if refusal is :bolted { fail CannotUndo.bolted }
    panic("a loose piece can always go back the way that it came")
  }

  _ = @parts.pop()
  if not joins_last(@parts, last) { @slide_count -= 1 }
  @safe_count = min(@safe_count, @slide_count)
  proof after_pop(@deal.start, old @parts, @site, old @site, old @safe_count)
}

// Gives up this attempt, and begins another on the same deal with the first `kept` of its slides.
pub fn Game.restart(edit self, kept: Size = 0) {
  require kept <= @slide_count
  claim are_first_slides(@parts, kept, old @parts)
  claim never panics
  claim if kept == 0 { @site == @deal.start }

  // The restart that the warning names can be finished, and no later one can.
  claim is_hopeless(@site) == (kept > old @safe_count)

  parts = replace(edit @parts, [])
  @site = @deal.start
  @slide_count = 0
  @safe_count = 0
  for at, part in parts {
    invariant @parts == parts[..at] and @slide_count <= kept

    if @slide_count == kept and not joins_last(@parts, part) { break }
    proof site.stops_at(@deal.start, old @parts, at, @site, old @site)
    @add_part(part) catch _ { panic("a part that was allowed is allowed again") }
  }
}

// Returns a shortest sequence that finishes the site from here, or none if it's hopeless. It
// prefers one whose first slide joins the last, since that slide is free.
pub fn Game.solve(self) -> List<Slide>? {
  claim never panics
  claim if result is some(slides) {
    is_solution(@site, slides) and takes_at_least(@site, slides.size)
  }

  claim if result is some(slides) { ends_with_lowest_count(@parts, @site, slides) }
  claim if result is some(slides) { joins_if_it_can(@parts, @site, slides) }
  claim (result is none) == is_hopeless(@site)

  shortest = try @deal.survey.solve(@site)
  slides = @solve_by_joining(shortest.size) else shortest
  if not finishes(@site, slides) { panic("the search and the rules disagree") }
  proof joining_costs_least(@parts, @site, slides)
  slides
}

// Returns a solution of this size whose first slide joins the last, and is as short as it can be.
fn Game.solve_by_joining(self, size: Size) -> List<Slide>? {
  proved require takes_at_least(@site, size)
  claim never panics
  claim if result is some(slides) { is_joining_solution(@parts, @site, slides, size) }
  claim every other: List<Slide> {
    if is_joining_solution(@parts, @site, other, size) {
      result is some(slides) and slides[0].distance <= other[0].distance
    }
  }

  last = try @parts.last()
  proof site.fits_the_lot(@site)
  for distance in 1..max(@site.lot.width, @site.lot.depth) {
    invariant every other: List<Slide> {
      if is_joining_solution(@parts, @site, other, size) { other[0].distance >= distance }
    }

    first = Slide { ..last, distance }
    var next = copy @site
    proof site.goes_on(@site, next)  // No solution begins with a slide that's refused.
    next.slide(first) catch _ { continue }
    proof site.goes_on(@site, next)  // The rest of one that begins this way is a solution too.
    rest = @deal.survey.solve(next) else continue
    proof site.goes_back(@site, first, next, rest)
    if rest.size < size { return [first] + rest }
  }

  none
}

// After these parts, no other way of finishing the site ends with a lower count.
spec fn ends_with_lowest_count(parts: [Slide], site: Site, slides: [Slide]) -> Bool {
  every other: List<Slide> {
    if is_solution(site, other) { count_of(parts + slides) <= count_of(parts + other) }
  }
}

spec fn is_joining_solution(parts: [Slide], site: Site, slides: [Slide], size: Int) -> Bool {
  is_solution(site, slides) and slides.size == size and size > 0 and carries_on(parts, slides[0])
}

// If a solution of this size can begin by joining the last part, this one does, and goes no
// further.
spec fn joins_if_it_can(parts: [Slide], site: Site, slides: [Slide]) -> Bool {
  every other: List<Slide> {
    if is_joining_solution(parts, site, other, slides.size) {
      carries_on(parts, slides[0]) and slides[0].distance <= other[0].distance
    }
  }
}

// Only a solution's first slide can be free, so no longer one costs less.
proof fn joining_costs_least(parts: [Slide], site: Site, slides: [Slide]) {
  require takes_at_least(site, slides.size), joins_if_it_can(parts, site, slides)
  claim ends_with_lowest_count(parts, site, slides)

  joining.counts_add_up(parts, slides)
  prove every other: List<Slide> {
    if is_solution(site, other) { count_of(parts + slides) <= count_of(parts + other) }
  } by {
    joining.counts_add_up(parts, other)
    joining.joined_solves_it_too(site, other)
  }
}

// The site can be finished all through the first `safe_count` slides, and at the end of no later
// one.
spec fn is_safe_count(start: Site, parts: [Slide], safe_count: Int) -> Bool {
  0 <= safe_count <= count_of(parts) and every at in 0..parts.size + 1 {
    every reached: Site {
      if leads_to(start, parts[..at], reached) {
        if count_of(parts[..at]) <= safe_count {
          not is_hopeless(reached)
        } else {
          is_hopeless(reached) or not is_whole(parts, at)
        }
      }
    }
  }
}

proof fn is_safe_so_far(start: Site, parts: [Slide], safe_count: Int, now: Site) {
  require is_safe_count(start, parts, safe_count), leads_to(start, parts, now)
  claim is_hopeless(now) == (safe_count < count_of(parts))
}

proof fn after_push(
  start: Site,
  parts: [Slide],
  before: Site,
  part: Slide,
  after: Site,
  safe_count: Int,
  new_safe_count: Int,
) {
  spec longer = parts + [part]

  require is_safe_count(start, parts, safe_count)
  require leads_to(start, parts, before), is_slide(before, part, after)
  require new_safe_count
    == if is_hopeless(before) {
      safe_count
    } else {
      count_of(longer) - if is_hopeless(after) { 1 } else { 0 }
    }

  claim is_safe_count(start, longer, new_safe_count)

  is_safe_so_far(start, parts, safe_count, before)
  site.only_bolts_end_hope(before, part, after)
  prove every at in 0..longer.size + 1 {
    every reached: Site {
      if leads_to(start, longer[..at], reached) {
        if count_of(longer[..at]) <= new_safe_count {
          not is_hopeless(reached)
        } else {
          is_hopeless(reached) or not is_whole(longer, at)
        }
      }
    }
  } by {
    if at == longer.size {
      site.has_one_end(start, longer, after, reached)
    } else {
      joining.count_grows(parts, at)
    }
  }
}

proof fn after_pop(start: Site, parts: [Slide], before: Site, now: Site, safe_count: Int) {
  require parts.size > 0

  spec shorter = parts[..parts.size - 1]
  spec last = parts[parts.size - 1]
  spec new_safe_count = min(safe_count, count_of(shorter))

  require is_safe_count(start, parts, safe_count), leads_to(start, shorter, before)
  require is_slide(before, last, now), not now.pieces[last.piece].is_bolted()

  claim is_safe_count(start, shorter, new_safe_count)

  site.only_bolts_end_hope(before, last, now)
  prove every at in 0..shorter.size + 1 {
    every reached: Site {
      if leads_to(start, shorter[..at], reached) {
        if count_of(shorter[..at]) <= new_safe_count {
          not is_hopeless(reached)
        } else {
          is_hopeless(reached) or not is_whole(shorter, at)
        }
      }
    }
  } by {
    joining.count_grows(shorter, at)
    if at == shorter.size { site.has_one_end(start, shorter, before, reached) }
  }
}

// The rest of this file says what would let the player down, and that it never happens.

// Nobody finishes in fewer slides than par.
pub proof fn par_is_never_beaten(game: Game) {
  claim if game.site.is_finished() { game.slide_count >= game.deal.par() }

  joining.joined_leads_there_too(game.deal.start, game.parts, game.site)
}

// The same route gets the same count, however the player splits its slides.
pub proof fn splitting_is_free(game: Game, other: Game) {
  require route(game.parts) == route(other.parts)
  claim game.slide_count == other.slide_count

  joining.counts_like_its_route(game.parts)
  joining.counts_like_its_route(other.parts)
}

// A save only needs the deal and the parts, since they decide where every piece stands.
pub proof fn parts_decide_the_site(game: Game, other: Game) {
  require other.deal.start == game.deal.start, other.parts == game.parts
  claim other.site == game.site

  site.has_one_end(game.deal.start, game.parts, game.site, other.site)
}

// A site isn't hopeless as it's dealt, so a restart always helps.
pub proof fn start_is_never_hopeless(game: Game) {
  claim if game.slide_count == 0 { not is_hopeless(game.site) }
}

// Following the hints never meets a refusal, a dead end or a circle.
pub proof fn hints_lead_on(game: Game, next: Game) {
  claim if game.solve() returns some(slides) and slides.first() is some(hint) {
    is_legal(game.site.lot, game.site.pieces, hint)
      and if is_slide(game.site, hint, next.site) and next.solve() returns answer {
        answer is some(rest) and rest.size < slides.size
      }
  }

  // They only run out when the site is finished.
  claim if game.solve() returns some(slides) { slides.is_empty() == game.site.is_finished() }

  site.goes_on(game.site, next.site)
}

// Typing a hint never raises the count that the hints end with, so they do end with the lowest.
pub proof fn hints_keep_their_count(game: Game, next: Game) {
  claim if game.solve() returns some(slides)
      and slides.first() is some(hint)
      and is_slide(game.site, hint, next.site)
      and next.parts == game.parts + [hint]
      and next.solve() returns some(rest) {
    count_of(next.parts + rest) <= count_of(game.parts + slides)
  }

  site.goes_on(game.site, next.site)
  prove every slides: List<Slide> {
    if slides.size > 0 and next.parts == game.parts + [slides[0]] {
      next.parts + slides[1..] == game.parts + slides
    }
  }
}
