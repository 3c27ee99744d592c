// One player's attempt at one deal.
import ./deal { Deal, finishes }
import ./site { Site, Slide, keeps_bolted_pieces }

pub type Game { pub readonly deal: Deal, pub readonly site: Site, history: List<Slide> }
  claim every method { keeps_bolted_pieces((old self).site.pieces, @site.pieces) }

pub fn Game.new(take deal: Deal) -> Game { Game { site: deal.start, deal, history: [] } }

pub fn Game.slide_count(self) -> Size { @history.size }

// A slide counts once, however far it goes, and one that's refused doesn't count.
pub fn Game.slide(edit self, slide: Slide) {
  claim @slide_count() == (old self).slide_count() + if succeeds { 1 } else { 0 }

  @site.slide(slide)
  @history.push(slide)
}

// Returns a shortest sequence that finishes the site from here, or none if it's hopeless.
pub fn Game.solve(self) -> List<Slide>? {
  claim if result is some(slides) { finishes(@site, slides) }

  slides = try @deal.survey.solve(@site)
  if not finishes(@site, slides) { panic("the search and the rules disagree") }
  slides
}
