// Why the safe count stays right as parts are added and undone, and what it says about the site.
part of game

// The site is hopeless just when a restart would have to drop a slide.
proof fn safe_count_shows_hope(start: Site, parts: [Slide], safe_count: Int, now: Site) {
  require is_safe_count(start, parts, safe_count), leads_to(start, parts, now)
  claim is_hopeless(now) == (safe_count < count_of(parts))
}

// Game.add_part sets the safe count rightly. It stays put once the site is hopeless. Until then
// it's the attempt's count, less the slide that has just gone wrong, if one has.
proof fn safe_count_holds_after_adding(
  start: Site,
  parts: [Slide],
  before: Site,
  part: Slide,
  after: Site,
  safe_count: Int,
  new_safe_count: Int,
) {
  spec longer = parts + [part]

  require is_safe_count(start, parts, safe_count)
  require leads_to(start, parts, before), is_slide(before, part, after)
  require new_safe_count
    == if is_hopeless(before) {
      safe_count
    } else {
      count_of(longer) - if is_hopeless(after) { 1 } else { 0 }
    }

  claim is_safe_count(start, longer, new_safe_count)

  safe_count_shows_hope(start, parts, safe_count, before)
  site.only_bolts_end_hope(before, part, after)
  prove every at in 0..longer.size + 1 {
    every reached: Site {
      if leads_to(start, longer[..at], reached) {
        if count_of(longer[..at]) <= new_safe_count {
          not is_hopeless(reached)
        } else {
          is_hopeless(reached) or not is_whole(longer, at)
        }
      }
    }
  } by {
    if at == longer.size {
      site.has_one_end(start, longer, after, reached)
    } else {
      joining.count_grows(parts, at)
    }
  }
}

// Game.undo sets the safe count rightly. A part that can be undone bolted nothing, so the site is
// no more or less hopeless without it, and the safe count only has to stay within the attempt's
// count.
proof fn safe_count_holds_after_undo(
  start: Site,
  parts: [Slide],
  before: Site,
  now: Site,
  safe_count: Int,
) {
  require parts.size > 0

  spec shorter = parts[..parts.size - 1]
  spec last = parts[parts.size - 1]
  spec new_safe_count = min(safe_count, count_of(shorter))

  require is_safe_count(start, parts, safe_count), leads_to(start, shorter, before)
  require is_slide(before, last, now), not now.pieces[last.piece].is_bolted()

  claim is_safe_count(start, shorter, new_safe_count)

  site.only_bolts_end_hope(before, last, now)
  prove every at in 0..shorter.size + 1 {
    every reached: Site {
      if leads_to(start, shorter[..at], reached) {
        if count_of(shorter[..at]) <= new_safe_count {
          not is_hopeless(reached)
        } else {
          is_hopeless(reached) or not is_whole(shorter, at)
        }
      }
    }
  } by {
    joining.count_grows(shorter, at)
    if at == shorter.size { site.has_one_end(start, shorter, before, reached) }
  }
}
