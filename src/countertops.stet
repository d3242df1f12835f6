// Checks that there's somewhere to put things down beside each work area.
import ./findings { Finding, Measure, Part, are_all_guidelines }
import ./layout { Layout, Workplace }
import ./plan { Landing }
import ./space { Block, Direction, Span }

pub fn check_countertops(layout: Layout, landings: [Landing]) -> List<Finding> {
  claim are_all_guidelines(result)

  var findings = List<Finding>()
  for place in layout.workplaces {
    (tops, taken) = surfaces(layout, place)
    for landing in landings.filter(each => each.beside == place.area) {
      left = free_beside(place.block, place.facing.left, tops, taken, landing.within)
      right = free_beside(place.block, place.facing.right, tops, taken, landing.within)
      for (detail, needed, found) in [
        ("longer side", landing.one_side, max(left, right)),
        ("shorter side", landing.other_side, min(left, right)),
      ] {
        if found >= needed { continue }
        subject = Part { item: place.name, detail }
        findings.push(Finding { rule: :countertop, subject, measure: Measure { needed, found } })
      }
    }
  }

  findings
}

// The countertops on a line through the middle of the workplace, whichever row they belong to, and
// the parts of them that are taken by a sink, a hob or something that stands there.
fn surfaces(layout: Layout, place: Workplace) -> (List<Block>, List<Block>) {
  out = place.facing.front.axis
  front_half = place.block.skin(place.facing.front, place.block.span(out).size().ceil_div(2))
  line = front_half.skin(place.facing.back, 1).span(out)
  solids = layout.solids.filter(solid => solid.block.span(out).overlaps(line))
  tops = solids.filter(solid => solid.kind == :countertop).map(solid => solid.block)
  standing = solids.filter(solid => {
    solid.kind != :countertop and tops.any(top => top.beyond(:up, 1).overlaps(solid.block))
  })

  sunk = layout.workplaces.filter(other => {
    other.area.takes_countertop and other.block.span(out).overlaps(line)
  })

  (tops, standing.map(solid => solid.block) + sunk.map(other => other.block))
}

// The longest free stretch that begins no more than `within` from one side of the block.
fn free_beside(block: Block, toward: Direction, tops: [Block], taken: [Block], within: Int) -> Int {
  edge = block.span_toward(toward).high
  top_spans = tops.map(top => top.span_toward(toward))
  taken_spans = taken.map(each => each.span_toward(toward))
  var longest = free_until(edge, top_spans, taken_spans) - edge
  for start in top_spans.map(span => span.low) + taken_spans.map(span => span.high) {
    if edge < start <= edge + within {
      longest = max(longest, free_until(start, top_spans, taken_spans) - start)
    }
  }

  longest
}

// Where the free countertop that begins at `start` ends.
fn free_until(start: Int, tops: [Span], taken: [Span]) -> Int {
  // Each millimeter that's counted can be used, and the next one can't.
  claim result >= start
  claim every at in start..result { is_in(at, tops) and not is_in(at, taken) }
  claim not is_in(result, tops) or is_in(result, taken)

  var end = start
  while tops.first_where(top => top.low <= end < top.high) is some(top) { end = top.high }

  for span in taken {
    first = max(span.low, start)
    if first < span.high { end = min(end, first) }
  }

  end
}

spec fn is_in(at: Int, spans: [Span]) -> Bool {
  any span in spans { span.low <= at < span.high }
}
