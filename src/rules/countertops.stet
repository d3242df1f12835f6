// The countertop guideline, a millimeter at a time, as the claims state it.
part of countertops

// Whether the block is on the line that runs along the row through the middle of the workplace.
spec fn is_on_line(block: Block, place: Workplace) -> Bool {
  (own, other) =
    (place.block.span_toward(place.facing.front), block.span_toward(place.facing.front))
  other.low <= (own.low + own.high).floor_div(2) < other.high
}

spec fn is_top(solid: Solid, place: Workplace) -> Bool {
  solid.kind == :countertop and is_on_line(solid.block, place)
}

spec fn takes_up_top(solid: Solid, layout: Layout, place: Workplace) -> Bool {
  solid.kind != :countertop
    and is_on_line(solid.block, place)
    and any top in layout.solids { is_top(top, place) and is_at_surface(solid, top) }
}

// It rests on the countertop or rises through it, or it's let into it and is flush.
spec fn is_at_surface(solid: Solid, top: Solid) -> Bool {
  is_within_clearance(solid.block, top.block, :up, 1)
    or (top.makes_way_for(solid.part.item)
      and solid.block.x.overlaps(top.block.x)
      and solid.block.y.overlaps(top.block.y)
      and solid.block.z.low < solid.block.z.high
      and solid.block.z.high == top.block.z.high)
}

spec fn is_sunk(other: Workplace, place: Workplace) -> Bool {
  other.area is :sink | :hob and is_on_line(other.block, place)
}

spec fn passes(block: Block, toward: Direction, at: Int) -> Bool {
  block.span_toward(toward).low <= at < block.span_toward(toward).high
}

// Whether this millimeter of the line has countertop, with no sink or hob in it and nothing on it.
spec fn is_free(layout: Layout, place: Workplace, toward: Direction, at: Int) -> Bool {
  (any top in layout.solids { is_top(top, place) and passes(top.block, toward, at) })
    and not (any solid in layout.solids {
      takes_up_top(solid, layout, place) and passes(solid.block, toward, at)
    })
    and not (any other in layout.workplaces {
      is_sunk(other, place) and passes(other.block, toward, at)
    })
}

spec fn is_free_from(
  layout: Layout,
  place: Workplace,
  toward: Direction,
  start: Int,
  length: Int,
) -> Bool {
  every at in start..start + length { is_free(layout, place, toward, at) }
}

// Whether so much countertop is free on one side, beginning no more than `within` away.
spec fn has_free(
  layout: Layout,
  place: Workplace,
  toward: Direction,
  within: Int,
  length: Int,
) -> Bool {
  edge = place.block.span_toward(toward).high
  any start in edge..=edge + within { is_free_from(layout, place, toward, start, length) }
}

spec fn lacks_longer_side(layout: Layout, place: Workplace, landing: Landing) -> Bool {
  not has_free(layout, place, place.facing.left, landing.within, landing.one_side)
    and not has_free(layout, place, place.facing.right, landing.within, landing.one_side)
}

spec fn lacks_shorter_side(layout: Layout, place: Workplace, landing: Landing) -> Bool {
  not has_free(layout, place, place.facing.left, landing.within, landing.other_side)
    or not has_free(layout, place, place.facing.right, landing.within, landing.other_side)
}

pub spec fn reports_every_countertop(
  findings: [Finding],
  layout: Layout,
  landings: [Landing],
) -> Bool {
  every place in layout.workplaces {
    every landing in landings { reports_landing(findings, layout, place, landing) }
  }
}

spec fn reports_landing(
  findings: [Finding],
  layout: Layout,
  place: Workplace,
  landing: Landing,
) -> Bool {
  landing.beside != place.area
    or ((not lacks_longer_side(layout, place, landing)
        or reports(findings, :countertop, Part { item: place.name, detail: "longer side" }, none))
      and (not lacks_shorter_side(layout, place, landing)
        or reports(findings, :countertop, Part { item: place.name, detail: "shorter side" }, none)))
}

// Whether the finding is about a work area that really is short of countertop.
pub spec fn is_short_countertop(finding: Finding, layout: Layout, landings: [Landing]) -> Bool {
  any place in layout.workplaces {
    any landing in landings { is_short_of(finding, layout, place, landing) }
  }
}

spec fn is_short_of(finding: Finding, layout: Layout, place: Workplace, landing: Landing) -> Bool {
  finding.rule == :countertop
    and finding.subject.item == place.name
    and landing.beside == place.area
    and (lacks_longer_side(layout, place, landing) or lacks_shorter_side(layout, place, landing))
}
