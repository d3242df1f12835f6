// Places an appliance in its cabinet, and finds the parts of that which are in its way.
part of layout

// A cabinet that has been placed, and is to have appliances built in.
data Housing {
  cabinet: read Cabinet,
  slot: Slot,
  depth: Int,
  body: Solid,    // the whole of it, with nothing hollowed out
  surface: Int?,  // the height of its countertop's, if it has one
  fronts: List<Mover>,
  boxes: List<Solid>,
}

fn Housing.levels(self) -> Span { @body.block.z }
fn Housing.facing(self) -> Facing { @slot.frame.facing }

// An appliance is `inside` if it shares some height with its cabinet, and isn't a hob. One that's
// `outside` hangs under the cabinet as a hood does, or stands on it.
type Mounting = inside | hob | outside

fn Housing.mounting_of(self, appliance: Appliance, body: Block) -> Mounting {
  if not @levels().overlaps(body.z) { return :outside }
  if is_hob(appliance, @surface) { :hob } else { :inside }
}

fn is_hob(appliance: Appliance, surface: Int?) -> Bool {
  appliance.fronts.is_empty() and surface is some(height) and is_let_in(appliance, height)
}

fn Layout.add_built_in(edit self, appliance: Appliance, housing: Housing) {
  spec frame = housing.slot.frame
  spec casing = casing_in(housing)
  proved require is_as_placed(housing)
  claim extends(self, old self)
  claim if succeeds { has_built_in(self, appliance, frame, casing) }

  along = housing.place_for(appliance)
  (owner, first_mover) = (Owner.built_in(housing.cabinet.name), @movers.size)
  body = @add_appliance(appliance, owner, housing.slot, along, housing.depth, housing.levels())
  @solids += @movers[first_mover..].flat_map(mover => housing.exposed_edges(mover, body.block))

  mounting = housing.mounting_of(appliance, body.block)
  boards = panels(housing.cabinet, housing.body.block, housing.facing(), body.block)
  spec spot = appliance_spot(appliance, casing.spot)
  prove are_boards(boards, frame, spot, casing)

  cabinet_parts = boards + housing.shut_fronts(body.block) + housing.boxes
  prove are_boards(cabinet_parts, frame, spot, casing)
  prove are_boxes(cabinet_parts, housing.cabinet, frame, casing.spot)
  @add_zones(appliance, body.block, housing.facing(), cabinet_parts)
  prove has_zones(self, appliance, frame, spot, casing)

  must_clear = if mounting == :inside { boards + housing.boxes } else { housing.boxes }
  @housed.push(Housed { appliance: body, must_clear })
  prove is_housed(self, appliance, frame, spot, casing)
  prove has_built_in(self, appliance, frame, casing)

  @enclose(first_mover, housing, mounting, boards)
}

// The stretch of the row that the appliance takes. It has to touch the cabinet or its countertop,
// and be no wider.
fn Housing.place_for(self, appliance: Appliance) -> Span {
  levels = @levels()
  own = Span { low: appliance.bottom else levels.low, high: appliance.top else levels.high }
  with_countertop = Span { ..levels, high: @surface else levels.high }
  if appliance.setback >= @depth or not own.touches(with_countertop) {
    fail Mistake { item: appliance.name, problem: :outside_cabinet }
  }

  spare = @cabinet.width - appliance.width
  if spare < 0 {
    fail Mistake { item: appliance.name, problem: :wider_than_cabinet }
  }

  span(@slot.along.low + spare / 2, appliance.width)
}

// Has the movers from `first` on, which are an appliance's, get past its cabinet.
fn Layout.enclose(edit self, first: Size, housing: Housing, mounting: Mounting, boards: [Solid]) {
  claim extends(self, old self)

  for edit mover in @movers[first..] {
    obstacles: List<Solid> = match mounting {
      :inside | :hob => housing.open_for(edit mover) + boards
      :outside => [housing.body]  // From above or below, it's as solid as any other cabinet.
    }

    @enclosed.push(Enclosed { mover, obstacles })
  }
}

// Notes which of the cabinet's doors stand open for an appliance's door or drawer, and returns all
// of the cabinet's fronts as they then are.
fn Housing.open_for(self, edit mover: Mover) -> List<Solid> {
  inner = mover.panel()
  open = doors_hiding(inner, @fronts, @facing()).filter(door => door.opening.needs >= right_angle)
  mover.opened_first = open.flat_map(door => [door.part.detail, door.handle.detail])
  shut = @fronts.filter(front => not mover.opens_after(front.part))
  shut.map(front => shut_over(front, inner, @facing())) + open.flat_map(standing_open)
}

fn Housing.shut_fronts(self, inner: Block) -> List<Solid> {
  @fronts.map(front => shut_over(front, inner, @facing()))
}

// The doors that hide some of the block, if together they hide all of it. A gap between two that
// are side by side doesn't count.
fn doors_hiding(inner: Block, fronts: [Mover], facing: Facing) -> List<Mover> {
  across = facing.left.axis
  doors = fronts.filter(front => is_door_before(front, inner, facing))
  leaves = doors.map(door => door.panel())

  // The lowest height at which they fall short is the block's bottom, or the top of one of them.
  levels = [inner.z.low] + leaves.map(leaf => leaf.z.high).filter(top => top < inner.z.high)
  is_hidden = levels.all(level => {
    extent(leaves.filter(leaf => leaf.z.low <= level < leaf.z.high), across) is some(width)
      and width.covers(inner.span(across))
  })

  if is_hidden { doors } else { [] }
}

// Whether it's a door that's further out than the block, and in front of some of it.
fn is_door_before(front: Mover, inner: Block, facing: Facing) -> Bool {
  (panel, across) = (front.panel(), facing.left.axis)
  front.opening.motion is :swing(_)
    and panel.z.overlaps(inner.z)
    and panel.span(across).overlaps(inner.span(across))
    and panel.span_toward(facing.front).high > inner.span_toward(facing.front).high
}

// A door and its handle at a right angle. Both are bodies, since it's only the shut handle that's
// out of the way.
fn standing_open(door: Mover) -> List<Solid> {
  :swing(hinge) = door.opening.motion else panic("only a door is opened first")
  parts = [door.part, door.handle]
  List.filled_by(door.sweeps.size, at => {
    Solid { part: parts[at], kind: :body, block: hinge.at_right_angle(door.sweeps[at].part) }
  })
}

// A cabinet's shut front. Its thickness isn't entered, so it's taken to lie just over anything in
// the cabinet that's level with it.
fn shut_over(front: Mover, inner: Block, facing: Facing) -> Solid {
  panel = front.panel()
  block = if panel.overlaps(inner) { panel.beyond(facing.front, 1) } else { panel }
  Solid { part: front.part, kind: :body, block }
}

// A built-in appliance's front may be wider than its body. Where it also stands out of the cabinet,
// the edges that stick out beside the body are in the way by themselves.
fn Housing.exposed_edges(self, mover: Mover, body: Block) -> List<Solid> {
  (panel, axis) = (mover.panel(), @facing().left.axis)
  if @body.block.covers(panel) { return [] }
  (whole, inner) = (panel.span(axis), body.span(axis))
  [
    Span { ..whole, high: min(whole.high, inner.low) },
    Span { ..whole, low: max(whole.low, inner.high) },
  ]
    .filter(edge => edge.size() > 0)
    .map(edge => Solid { part: mover.part, kind: :body, block: panel.with_span(axis, edge) })
}

// The boards of a cabinet, which is hollow to an appliance inside it. Its back is taken as open,
// and so is a top or a bottom that the appliance sticks out of or is level with.
fn panels(cabinet: Cabinet, block: Block, facing: Facing, appliance: Block) -> List<Solid> {
  claim if is_inside(appliance, block, facing) {
    (every board in result { not appliance.overlaps(board.block) })
      == fits_opening(appliance, block, facing, cabinet.panel)
  }

  claim has_skin(result, cabinet, block, facing.left)
    and has_skin(result, cabinet, block, facing.right)
  claim appliance.z.high >= block.z.high or has_skin(result, cabinet, block, :up)
  claim appliance.z.low <= block.z.low or has_skin(result, cabinet, block, :down)

  var faces: List<Direction> = [facing.left, facing.right]
  if appliance.z.high < block.z.high { faces.push(:up) }
  if appliance.z.low > block.z.low { faces.push(:down) }
  part = Part { item: cabinet.name, detail: "panel" }
  faces.map(toward => Solid { part, kind: :body, block: block.skin(toward, cabinet.panel) })
}

// It may still stick out at the front, the top or the bottom.
spec fn is_inside(appliance: Block, cabinet: Block, facing: Facing) -> Bool {
  appliance.overlaps(cabinet)
    and cabinet.span(facing.left.axis).covers(appliance.span(facing.left.axis))
}

spec fn fits_opening(appliance: Block, cabinet: Block, facing: Facing, panel: Int) -> Bool {
  (inner, outer) = (appliance.span(facing.left.axis), cabinet.span(facing.left.axis))
  outer.low + panel <= inner.low
    and inner.high <= outer.high - panel
    and (appliance.z.low <= cabinet.z.low or cabinet.z.low + panel <= appliance.z.low)
    and (appliance.z.high >= cabinet.z.high or appliance.z.high <= cabinet.z.high - panel)
}
