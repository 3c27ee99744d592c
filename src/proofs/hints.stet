// Why the solution that a hint follows ends with the lowest count.
part of hints

// Only a solution's first slide can be free, so no longer one costs less.
proof fn joining_costs_least(parts: [Slide], site: Site, slides: [Slide]) {
  require takes_at_least(site, slides.size), joins_if_it_can(parts, site, slides)
  claim ends_with_lowest_count(parts, site, slides)

  joining.counts_add_up(parts, slides)
  prove every other: List<Slide> {
    if is_solution(site, other) { count_of(parts + slides) <= count_of(parts + other) }
  } by {
    joining.counts_add_up(parts, other)
    joining.joined_solves_it_too(site, other)
  }
}
