// Checks that there's somewhere to put things down beside each work area.
part proofs/countertops, rules/countertops

import ./findings { Finding, Measure, Part, are_all_guidelines, reports }
import ./layout { Layout, Solid, Workplace }
import ./plan { Distance, Landing }
import ./space { Block, Direction, Span, is_within_clearance }

pub fn check_countertops(layout: Layout, landings: [Landing]) -> List<Finding> {
  claim are_all_guidelines(result)
  claim reports_every_countertop(result, layout, landings)
  claim every finding in result {
    finding.rule == :countertop and is_short_countertop(finding, layout, landings)
  }

  layout.workplaces.flat_map(place => check_workplace(layout, place, landings))
}

fn check_workplace(layout: Layout, place: Workplace, landings: [Landing]) -> List<Finding> {
  claim every landing in landings { reports_landing(result, layout, place, landing) }
  claim every finding in result {
    any landing in landings { is_short_of(finding, layout, place, landing) }
  }

  landings.flat_map(landing => check_landing(layout, place, landing))
}

fn check_landing(layout: Layout, place: Workplace, landing: Landing) -> List<Finding> {
  claim reports_landing(result, layout, place, landing)
  claim every finding in result { is_short_of(finding, layout, place, landing) }

  if landing.beside != place.area { return [] }
  (tops, taken) = surfaces(layout, place)
  left = free_beside(place.block, place.facing.left, tops, taken, landing.within)
  right = free_beside(place.block, place.facing.right, tops, taken, landing.within)
  proof measures(layout, place, tops, taken, place.facing.left, landing, left)
  proof measures(layout, place, tops, taken, place.facing.right, landing, right)
  check_stretch(place, "longer side", landing.one_side, max(left, right))
    + check_stretch(place, "shorter side", landing.other_side, min(left, right))
}

fn check_stretch(place: Workplace, detail: Str, needed: Int, found: Int) -> List<Finding> {
  if found >= needed { return [] }
  subject = Part { item: place.name, detail }
  [Finding { rule: :countertop, subject, measure: Measure { needed, found } }]
}

// The countertops on a line through the middle of the workplace, whichever row they belong to, and
// the parts of them that are taken by a sink, a hob or something that stands or is let in there.
fn surfaces(layout: Layout, place: Workplace) -> (List<Block>, List<Block>) {
  claim are_surfaces(result.0, result.1, layout, place)

  solids = layout.solids.filter(solid => crosses_line(solid.block, place))
  pieces = solids.filter(solid => solid.kind == :countertop)
  tops = pieces.map(piece => piece.block)
  standing = solids.filter(solid => solid.kind != :countertop and takes_up_any(solid, pieces))
  sunk = layout.workplaces.filter(
    other => other.area.takes_countertop and crosses_line(other.block, place)
  )
  taken = standing.map(solid => solid.block) + sunk.map(other => other.block)

  // Each list has all that the rule means, and nothing else.
  prove every solid in layout.solids { not is_top(solid, place) or tops.has(solid.block) }
  prove every block in tops {
    any solid in layout.solids { is_top(solid, place) and solid.block == block }
  }

  prove every solid in layout.solids {
    not takes_up_top(solid, layout, place) or standing.has(solid)
  }

  prove every solid in standing {
    layout.solids.has(solid) and takes_up_top(solid, layout, place)
  }

  prove every other in layout.workplaces { not is_sunk(other, place) or sunk.has(other) }
  prove every other in sunk { layout.workplaces.has(other) and is_sunk(other, place) }
  prove every solid in standing { taken.has(solid.block) }
  prove every other in sunk { taken.has(other.block) }
  prove every block in taken {
    (any solid in standing { solid.block == block }) or any other in sunk { other.block == block }
  }

  proof found_surfaces(tops, taken, layout, place)
  (tops, taken)
}

fn crosses_line(block: Block, place: Workplace) -> Bool {
  claim result == is_on_line(block, place)

  (own, other) =
    (place.block.span_toward(place.facing.front), block.span_toward(place.facing.front))
  middle = own.low + own.size().floor_div(2)
  other.overlaps(Span { low: middle, high: middle + 1 })
}

fn takes_up_any(solid: Solid, tops: [Solid]) -> Bool {
  claim result == any top in tops { is_at_surface(solid, top) }

  tops.any(top => {
    top.block.beyond(:up, 1).overlaps(solid.block)
      or (top.block.skin(:up, 1).overlaps(solid.block) and top.makes_way_for(solid.part.item))
  })
}

// The longest free stretch that begins no more than `within` from one side of the block.
fn free_beside(
  block: Block,
  toward: Direction,
  tops: [Block],
  taken: [Block],
  within: Distance,
) -> Int {
  claim is_longest_run(result, block.span_toward(toward).high, within, toward, tops, taken)

  edge = block.span_toward(toward).high
  top_spans = tops.map(top => top.span_toward(toward))
  taken_spans = taken.map(each => each.span_toward(toward))
  longest_run(edge, within, top_spans, taken_spans)
}

// A longest run begins at the edge, where a countertop begins, or where something on it ends.
fn longest_run(edge: Int, within: Distance, tops: [Span], taken: [Span]) -> Int {
  claim result >= 0
  claim any start in edge..=edge + within { is_clear(start, result, tops, taken) }
  claim every start in edge..=edge + within { not is_clear(start, result + 1, tops, taken) }

  var longest = free_until(edge, tops, taken) - edge
  spec var best = edge
  starts = tops.map(span => span.low) + taken.map(span => span.high)
  for at, start in starts {
    invariant longest >= 0
      and edge <= best <= edge + within
      and is_clear(best, longest, tops, taken)
    invariant every each in starts[..at] {
      not (edge < each <= edge + within) or not is_clear(each, longest + 1, tops, taken)
    }

    if edge < start <= edge + within {
      length = free_until(start, tops, taken) - start
      spec best = if length > longest { start } else { best }
      longest = max(longest, length)
    }
  }

  prove every start in edge..=edge + within { not is_clear(start, longest + 1, tops, taken) } by {
    runs_begin_at_an_edge(edge, start, longest + 1, tops, taken)
  }

  longest
}

// Where the free countertop that begins at `start` ends.
fn free_until(start: Int, tops: [Span], taken: [Span]) -> Int {
  // Each millimeter that's counted can be used, and the next one can't.
  claim result >= start
  claim every at in start..result { is_in(at, tops) and not is_in(at, taken) }
  claim not is_in(result, tops) or is_in(result, taken)

  var end = start
  while tops.first_where(top => top.low <= end < top.high) is some(top) {
    decreases Int.max_value() - end

    end = top.high
  }

  for span in taken {
    first = max(span.low, start)
    if first < span.high { end = min(end, first) }
  }

  end
}

spec fn is_in(at: Int, spans: [Span]) -> Bool {
  any span in spans { span.low <= at < span.high }
}
