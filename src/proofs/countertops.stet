// Steps from the lists that the code measures to the rule that it claims.
part of countertops

proof fn measures(
  layout: Layout,
  place: Workplace,
  tops: [Block],
  taken: [Block],
  toward: Direction,
  landing: Landing,
  longest: Int,
) {
  require are_surfaces(tops, taken, layout, place)
  require is_longest_run(
    longest,
    place.block.span_toward(toward).high,
    landing.within,
    toward,
    tops,
    taken,
  )
  claim has_free(layout, place, toward, landing.within, landing.one_side)
    == (landing.one_side <= longest)
  claim has_free(layout, place, toward, landing.within, landing.other_side)
    == (landing.other_side <= longest)
}

spec fn is_clear_at(at: Int, toward: Direction, tops: [Block], taken: [Block]) -> Bool {
  (any top in tops { passes(top, toward, at) })
    and not (any block in taken { passes(block, toward, at) })
}

spec fn are_surfaces(tops: [Block], taken: [Block], layout: Layout, place: Workplace) -> Bool {
  every toward: Direction, at: Int {
    is_clear_at(at, toward, tops, taken) == is_free(layout, place, toward, at)
  }
}

spec fn is_run(start: Int, length: Int, toward: Direction, tops: [Block], taken: [Block]) -> Bool {
  every at in start..start + length { is_clear_at(at, toward, tops, taken) }
}

spec fn is_longest_run(
  longest: Int,
  edge: Int,
  within: Int,
  toward: Direction,
  tops: [Block],
  taken: [Block],
) -> Bool {
  longest >= 0
    and (any start in edge..=edge + within { is_run(start, longest, toward, tops, taken) })
    and (every start in edge..=edge + within {
      not is_run(start, longest + 1, toward, tops, taken)
    })
}

proof fn found_surfaces(tops: [Block], taken: [Block], layout: Layout, place: Workplace) {
  require every solid in layout.solids { not is_top(solid, place) or tops.has(solid.block) }
  require every block in tops {
    any solid in layout.solids { is_top(solid, place) and solid.block == block }
  }

  require every solid in layout.solids {
    not takes_up_top(solid, layout, place) or taken.has(solid.block)
  }

  require every other in layout.workplaces { not is_sunk(other, place) or taken.has(other.block) }
  require every block in taken {
    (any solid in layout.solids { takes_up_top(solid, layout, place) and solid.block == block })
      or any other in layout.workplaces { is_sunk(other, place) and other.block == block }
  }

  claim are_surfaces(tops, taken, layout, place)
}

spec fn is_clear(start: Int, length: Int, tops: [Span], taken: [Span]) -> Bool {
  every at in start..start + length { is_in(at, tops) and not is_in(at, taken) }
}

proof fn runs_begin_at_an_edge(edge: Int, start: Int, length: Int, tops: [Span], taken: [Span]) {
  require edge <= start, length > 0, not is_clear(edge, length, tops, taken)
  require every span in tops {
    not (edge < span.low <= start) or not is_clear(span.low, length, tops, taken)
  }

  require every span in taken {
    not (edge < span.high <= start) or not is_clear(span.high, length, tops, taken)
  }

  decreases start - edge
  claim not is_clear(start, length, tops, taken)

  if start > edge { runs_begin_at_an_edge(edge, start - 1, length, tops, taken) }
}
