// A slide counts once, even if it's typed in several parts.
part proofs/joining

import ./site { Site, Slide, is_slide, is_solution, leads_to }

// This part moves the same piece the same way as the last of those before it.
pub fn joins_last(earlier: [Slide], next: Slide) -> Bool {
  claim result == carries_on(earlier, next)

  earlier.last() is some(last) and last.piece == next.piece and last.direction == next.direction
}

// Returns the slides that these parts make up.
pub fn join(parts: [Slide]) -> List<Slide> {
  claim result == joined(parts)

  var slides = List<Slide>()
  for next in parts {
    if joins_last(slides, next) {
      slides[slides.size - 1].distance += next.distance
    } else {
      slides.push(next)
    }
  }

  slides
}

// The rest of this file defines the terms that claims use.

pub spec fn carries_on(earlier: [Slide], next: Slide) -> Bool {
  earlier.last() is some(last) and last.piece == next.piece and last.direction == next.direction
}

// How many slides these parts make up.
pub spec fn count_of(parts: [Slide]) -> Int {
  claim min(1, parts.size) <= result <= parts.size

  last = parts.last() else return 0
  earlier = parts[..parts.size - 1]
  count_of(earlier) + if carries_on(earlier, last) { 0 } else { 1 }
}

pub spec fn joined(parts: [Slide]) -> [Slide] {
  claim result.size == count_of(parts)
  claim every next: Slide { carries_on(result, next) == carries_on(parts, next) }

  last = parts.last() else return []
  slides = joined(parts[..parts.size - 1])
  if not carries_on(slides, last) { return slides + [last] }
  slides[..slides.size - 1] + [added(slides[slides.size - 1], last)]
}

// The cap only keeps this defined for all slides. Those that are allowed never come near it.
spec fn added(first: Slide, second: Slide) -> Slide {
  Slide { ..first, distance: min(first.distance + second.distance, Int.max_value()) }
}

// The same moves, a square at a time.
pub spec fn route(parts: [Slide]) -> [Slide] {
  last = parts.last() else return []
  route(parts[..parts.size - 1]) + steps_of(last, last.distance)
}

spec fn steps_of(slide: Slide, distance: Int) -> [Slide] {
  if distance <= 0 {
    []
  } else {
    steps_of(slide, distance - 1) + [Slide { ..slide, distance: 1 }]
  }
}

// Stopping after the first `at` parts doesn't cut a slide in two.
pub spec fn is_whole(parts: [Slide], at: Int) -> Bool {
  at == parts.size or (0 <= at < parts.size and not carries_on(parts[..at], parts[at]))
}

// `first` has every part of the first `kept` slides, and no others.
pub spec fn are_first_slides(first: [Slide], kept: Int, parts: [Slide]) -> Bool {
  is_whole(parts, first.size) and first == parts[..first.size] and count_of(first) == kept
}
