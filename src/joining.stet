// A slide counts once, even if it's typed in several parts.
import ./site { Slide }

// This part moves the same piece the same way as the last of those before it.
pub fn joins_last(earlier: [Slide], next: Slide) -> Bool {
  earlier.last() is some(last) and last.piece == next.piece and last.direction == next.direction
}

// Returns the slides that these parts make up.
pub fn join(parts: [Slide]) -> List<Slide> {
  var slides = List<Slide>()
  for next in parts {
    if joins_last(slides, next) {
      slides[slides.size - 1].distance += next.distance
    } else {
      slides.push(next)
    }
  }

  slides
}

// How many slides these parts make up.
pub spec fn count_of(parts: [Slide]) -> Int {
  last = parts.last() else return 0
  earlier = parts[..parts.size - 1]
  count_of(earlier) + if carries_on(earlier, last) { 0 } else { 1 }
}

pub spec fn carries_on(earlier: [Slide], next: Slide) -> Bool {
  earlier.last() is some(last) and last.piece == next.piece and last.direction == next.direction
}

// Stopping after so many parts doesn't cut a slide in two.
pub spec fn is_whole(parts: [Slide], kept: Int) -> Bool {
  kept == parts.size or (0 <= kept < parts.size and not carries_on(parts[..kept], parts[kept]))
}

// `kept` has every part of the first `count` slides, and no others.
pub spec fn are_first_slides(kept: [Slide], count: Int, parts: [Slide]) -> Bool {
  is_whole(parts, kept.size) and kept == parts[..kept.size] and count_of(kept) == count
}
