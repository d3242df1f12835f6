// The harms that cost the carpenter most, from the entered numbers to the verdict. `lay_out`
// claims `has_leaf`, `has_zone` and `has_solid` of each front, clearance and part that's entered.
part of kitchen

// A part of an item that houses no appliance, and the block that its numbers give.
spec data Entered { item: Text, kind: Kind, frame: Frame, spot: Spot, block: Block }

spec fn is_in(layout: Layout, part: Entered) -> Bool {
  has_solid(layout, part.item, part.kind, part.frame, part.spot, [])
    and is_at(part.block, part.frame, part.spot)
}

// No drawer of a plan that's passed has a part of another item, such as a handle, within its
// travel. That leaves out the handles of an appliance's own housing, whose doors may stand open.
pub proof fn passed_drawers_open(
  plan: Plan,
  face: Entered,
  owner: Owner,
  front: Front,
  other: Entered,
) {
  require other.item != face.item, is_at(face.block, face.frame, face.spot)
  require other.kind != :handle or owner != :built_in(other.item)
  claim if lay_out(plan) returns layout
      and judge(plan) returns judgment
      and judgment.verdict != :unbuildable
      and front.opens is :drawer(drawer)
      and has_leaf(layout, face.item, owner, face.frame, face.spot, front, none)
      and is_in(layout, other) {
    not is_within_clearance(other.block, face.block, face.frame.facing.front, drawer.travel)
  }
}

// Nor is such a part in an appliance's clearance, unless it's a countertop that may be cut out.
// `from` is the appliance's body, at the clearance's heights.
pub proof fn passed_clearances_are_kept(
  plan: Plan,
  body: Entered,
  casing: Casing?,
  clearance: Clearance,
  from: Block,
  toward: Direction,
  other: Entered,
) {
  require other.item != body.item, other.kind != :countertop
  require leads_out(toward, clearance.side, body.frame.facing)
  require is_at(from, body.frame, Spot {
    ..body.spot,
    bottom: given_or(clearance.bottom, body.spot.bottom),
    top: given_or(clearance.top, body.spot.top),
  })

  claim if lay_out(plan) returns layout
      and judge(plan) returns judgment
      and judgment.verdict != :unbuildable
      and has_zone(layout, body.item, clearance, body.frame, body.spot, casing)
      and is_in(layout, other) {
    not is_within_clearance(other.block, from, toward, clearance.distance)
  }
}

// No plan is passed with an appliance, other than a hob, that's too big for its housing's opening.
pub proof fn passed_appliances_fit(
  plan: Plan,
  row: Row,
  at: Size,
  cabinet: Cabinet,
  appliance: Appliance,
) {
  require is_built_in(appliance, cabinet, at, row, plan)

  spec low = given_or(cabinet.bottom, row.bottom)
  spec high = given_or(cabinet.top, row.top)
  spec bottom = given_or(appliance.bottom, low)
  spec top = given_or(appliance.top, high)
  spec is_hob = appliance.fronts.is_empty()
    and high <= row.top
    and row.countertop is some(countertop)
    and top >= row.top + countertop.thickness

  claim if judge(plan) returns judgment
      and judgment.verdict != :unbuildable
      and bottom < high
      and top > low
      and not is_hob {
    appliance.width <= cabinet.width - 2 * cabinet.panel
      and (bottom <= low or bottom >= low + cabinet.panel)
      and (top >= high or top <= high - cabinet.panel)
  }

  if lay_out(plan) returns layout
      and judge(plan) returns judgment
      and judgment.verdict != :unbuildable {
    boards_leave_room(layout, appliance, left_end(row, plan.room), casing_at(cabinet, at, row))
  }
}

// No plan is passed if a drawer's box is in a built-in appliance of its cabinet, or in that
// appliance's required clearance.
pub proof fn passed_boxes_are_clear(
  plan: Plan,
  row: Row,
  at: Size,
  cabinet: Cabinet,
  appliance: Appliance,
  front: Front,
) {
  require is_built_in(appliance, cabinet, at, row, plan), cabinet.fronts.has(front)
  require appliance.name != cabinet.name  // A plan that repeats a name is refused.

  spec casing = casing_at(cabinet, at, row)
  spec body = appliance_spot(appliance, casing.spot)
  claim if judge(plan) returns judgment
      and judgment.verdict != :unbuildable
      and front.opens is :drawer(drawer) {
    not spots_meet(body, box_spot(front, drawer, casing.spot))
      and every clearance in appliance.clearances {
        not spots_meet(air_space(clearance, body), box_spot(front, drawer, casing.spot))
      }
  }

  if lay_out(plan) returns layout
      and judge(plan) returns judgment
      and judgment.verdict != :unbuildable
      and front.opens is :drawer(drawer) {
    built_in_is_placed(appliance, cabinet, at, row, plan, layout)
    box_leaves_room(layout, appliance, left_end(row, plan.room), casing, front, drawer)
  }
}
