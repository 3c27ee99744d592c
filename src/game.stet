// One player's attempt at one deal.
//
// Each move that the player types is a part. A slide is what counts: one part, or several in a row
// that move the same piece the same way. The rules judge a part as they would a slide, so both have
// the type Slide.
part proofs/game

import ./deal { Deal }
import ./joining { are_first_slides, carries_on, count_of, is_whole, join, joined, joins_last }
import ./site {
  Site, Slide, has_same_plan, is_hopeless, is_legal, is_outcome, is_slide, keeps_bolted_pieces,
  leads_to,
}

pub type Game {
  pub readonly deal: Deal,
  pub readonly site: Site,
  // These aren't joined into slides, since undo takes back one part at a time.
  pub readonly parts: List<Slide>,
  pub readonly slide_count: Size,  // How many slides those parts make up.
  // The most of those slides that a restart can keep, and still leave the site finishable.
  pub readonly safe_count: Size,
}
  // The site is always what the parts have made of the one that was dealt.
  claim leads_to(@deal.start, @parts, @site)
  // So the deal's survey, which hints and "hopeless" come from, still applies to it.
  claim has_same_plan(@site, @deal.survey.surveyed)
  claim @slide_count == count_of(@parts)
  claim is_safe_count(@deal.start, @parts, @safe_count)
  claim every method except [restart] { keeps_bolted_pieces((old self).site.pieces, @site.pieces) }
  claim every method { identical(@deal, (old self).deal) }

pub type CannotUndo = no_slides | bolted

pub fn Game.new(take deal: Deal) -> Game {
  claim identical(result.deal, old deal) and result.site == result.deal.start
  claim result.slide_count == 0

  Game { site: deal.start, deal, parts: [], slide_count: 0, safe_count: 0 }
}

// The safe count already records this, so there's no need to search or to work out a hint.
pub fn Game.is_hopeless(self) -> Bool {
  claim result == is_hopeless(@site)

  // The safe count only falls behind the attempt's count once a slide has gone wrong.
  proof safe_count_shows_hope(@deal.start, @parts, @safe_count, @site)
  @safe_count < @slide_count
}

// Returns the slides that count, each with its parts joined.
pub fn Game.slides(self) -> List<Slide> {
  claim result == joined(@parts) and result.size == @slide_count

  // Typing them as they're listed would give this very site.
  claim leads_to(@deal.start, result, @site)

  proof joining.joined_leads_there_too(@deal.start, @parts, @site)
  join(@parts)
}

// A part that joins the last one adds nothing to the count, and nor does one that's refused.
pub fn Game.add_part(edit self, part: Slide) {
  claim succeeds == is_legal(old @site.lot, old @site.pieces, part)
  claim if succeeds { is_outcome(old @site.pieces, part, @site.pieces) }
  claim if fails { identical(self, old self) }
  claim @site.lot == old @site.lot
  claim if succeeds { @parts == old @parts + [part] }
  claim @slide_count
    == old @slide_count + if succeeds and not carries_on(old @parts, part) { 1 } else { 0 }

  spec before = @site
  was_hopeless = @is_hopeless()
  @site.slide(part)
  if not joins_last(@parts, part) { @slide_count += 1 }
  @parts.push(part)
  proof site.only_bolts_end_hope(before, part, @site)

  // Any part can be undone unless it bolts a piece, so no other kind can make the site hopeless.
  is_fatal = @site.pieces[part.piece].is_bolted() and @deal.survey.solve(@site) is none

  // A restart keeps whole slides, so it has to drop any parts that a fatal one has joined.
  if not was_hopeless {
    @safe_count = if is_fatal { @slide_count - 1 } else { @slide_count }
  }

  proof safe_count_holds_after_adding(
    @deal.start,
    old @parts,
    before,
    part,
    @site,
    old @safe_count,
    @safe_count,
  )
}

// Takes back the last part. That goes through the rules too, so it can't lift a bolted piece.
pub fn Game.undo(edit self) {
  claim never panics
  claim if (old @parts).last() is some(last) {
    if (old @site).pieces[last.piece].is_bolted() {
      fails :bolted
    } else {
      // The piece is back where that part took it from, and nothing else has moved.
      succeeds and is_slide(@site, last, old @site) and @parts + [last] == old @parts
    }
  } else {
    fails :no_slides
  }

  // No other site fits that, so it's the very one that the player had.
  claim if succeeds and (old @parts).last() is some(last) {
    every before: Site {
      if is_slide(before, last, old @site) { @site == before }
    }
  }

  claim if fails { identical(self, old self) }
  claim if succeeds and (old @parts).last() is some(last) {
    @slide_count == old @slide_count - if carries_on(@parts, last) { 0 } else { 1 }
  }

  last = @parts.last() else fail CannotUndo.no_slides
  proof site.can_be_undone(@site, last)
  @site.slide(last.reversed()) catch refusal {
    if refusal is :bolted { fail CannotUndo.bolted }
    panic("a loose piece can always go back the way that it came")
  }

  _ = @parts.pop()
  if not joins_last(@parts, last) { @slide_count -= 1 }
  @safe_count = min(@safe_count, @slide_count)
  proof safe_count_holds_after_undo(@deal.start, old @parts, @site, old @site, old @safe_count)
}

// Gives up this attempt, and begins another on the same deal with the first `kept` of its slides.
pub fn Game.restart(edit self, kept: Size = 0) {
  require kept <= @slide_count
  claim are_first_slides(@parts, kept, old @parts)
  claim never panics
  claim if kept == 0 { @site == @deal.start }

  // The restart that the warning names can be finished, and no later one can.
  claim is_hopeless(@site) == (kept > old @safe_count)

  parts = replace(edit @parts, [])
  @site = @deal.start
  @slide_count = 0
  @safe_count = 0
  for at, part in parts {
    invariant @parts == parts[..at] and @slide_count <= kept

    if @slide_count == kept and not joins_last(@parts, part) { break }
    proof site.stops_at(@deal.start, old @parts, at, @site, old @site)
    @add_part(part) catch _ { panic("a part that was allowed is allowed again") }
  }
}

// The site can be finished all through this many slides, and at the end of no later one.
spec fn is_safe_count(start: Site, parts: [Slide], safe_count: Int) -> Bool {
  0 <= safe_count <= count_of(parts) and every at in 0..parts.size + 1 {
    every reached: Site {
      if leads_to(start, parts[..at], reached) {
        if count_of(parts[..at]) <= safe_count {
          not is_hopeless(reached)
        } else {
          is_hopeless(reached) or not is_whole(parts, at)
        }
      }
    }
  }
}
