// Facts about joined slides that other proofs use.
part of joining

// The count never falls as parts are added, and it rises with one that begins a slide.
pub proof fn count_grows(parts: [Slide], at: Int) {
  require 0 <= at <= parts.size
  claim count_of(parts[..at]) <= count_of(parts)
  claim if at < parts.size and is_whole(parts, at) { count_of(parts[..at]) < count_of(parts) }
  decreases parts.size

  if at < parts.size { count_grows(parts[..parts.size - 1], at) }
}

// Where two lists of parts meet, at most one slide is saved.
pub proof fn counts_add_up(parts: [Slide], more: [Slide]) {
  spec joins = more.size > 0 and carries_on(parts, more[0])
  claim count_of(parts + more) == count_of(parts) + count_of(more) - if joins { 1 } else { 0 }
  claim if more.size > 0 { carries_on(parts, joined(more)[0]) == joins }

  decreases more.size

  if more.size > 0 { counts_add_up(parts, more[..more.size - 1]) }
}

pub proof fn counts_like_its_route(parts: [Slide]) {
  claim count_of(route(parts)) == count_of(parts)
  claim every next: Slide { carries_on(route(parts), next) == carries_on(parts, next) }
  decreases parts.size

  if parts.last() is some(last) {
    earlier = parts[..parts.size - 1]
    counts_like_its_route(earlier)
    steps_count_once(route(earlier), last, last.distance)
  }
}

proof fn steps_count_once(earlier: [Slide], slide: Slide, distance: Int) {
  require distance >= 1

  spec longer = earlier + steps_of(slide, distance)
  claim count_of(longer) == count_of(earlier) + if carries_on(earlier, slide) { 0 } else { 1 }
  claim longer.last() == Slide { ..slide, distance: 1 }

  decreases distance

  if distance > 1 { steps_count_once(earlier, slide, distance - 1) }
}

pub proof fn joined_solves_it_too(start: Site, parts: [Slide]) {
  require is_solution(start, parts)
  claim is_solution(start, joined(parts))

  prove every end: Site {
    if leads_to(start, parts, end) { leads_to(start, joined(parts), end) }
  } by {
    joined_leads_there_too(start, parts, end)
  }
}

// The rules allow each joined slide in one go, and it ends where its parts do.
pub proof fn joined_leads_there_too(start: Site, parts: [Slide], end: Site) {
  require leads_to(start, parts, end)
  claim leads_to(start, joined(parts), end)
  decreases parts.size

  if parts.last() is some(last) {
    earlier = parts[..parts.size - 1]
    slides = joined(earlier)
    prove every middle: Site {
      if leads_to(start, earlier, middle) and is_slide(middle, last, end) {
        leads_to(start, joined(parts), end)
      }
    } by {
      joined_leads_there_too(start, earlier, middle)
      if carries_on(slides, last) {
        first = slides[slides.size - 1]
        prove every before: Site {
          if leads_to(start, slides[..slides.size - 1], before)
              and is_slide(before, first, middle) {
            leads_to(start, joined(parts), end)
          }
        } by {
          // Both are short, so adding their distances never meets the cap.
          site.fits_the_lot(before)
          site.fits_the_lot(middle)
          site.adds_up(before, first, middle, last, end, added(first, last))
        }
      }
    }
  }
}
