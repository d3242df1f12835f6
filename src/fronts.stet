// Places doors and drawers, with their handles, on the face of a cabinet or an appliance.
part of layout

// A door or a drawer.
pub data Mover {
  part: Part,
  handle: Part,
  owner: Owner,
  opening: Opening,
  sweeps: List<Sweep>,  // its panel, and its handle if it has one
  // the details of its housing's doors that hide it, and their handles
  opened_first: List<Text> = [],
}

// `built_in` is an appliance in the cabinet of that name.
pub type Owner = cabinet | appliance | built_in(Text) | room

// Where the door or the drawer's front is when it's shut, without its handle.
pub fn Mover.panel(self) -> Block { @sweeps[0].part }

// Whether that door, or that handle's door, stands open while this one is opened.
pub fn Mover.opens_after(self, part: Part) -> Bool {
  @owner is :built_in(housing) and housing == part.item and @opened_first.has(part.detail)
}

// An upright rectangle that's `out` from the back of its row.
data Face { owner: Owner, frame: Frame, along: Span, out: Int, levels: Span }

// A panel is taken as the last millimeter behind its face, since the rest of it follows in its
// path.
fn Face.panel(self) -> Block { @frame.place(@along, span(@out - 1, 1), @levels) }

fn Layout.add_fronts(edit self, item: Str, fronts: [Front], whole: Face) {
  claim extends(self, old self)
  claim if succeeds {
    has_fronts(self, item, whole.owner, whole.frame, spot_of(whole), fronts)
  }

  faces = fronts.map(front => face_of(item, front, whole))
  for at, front in fronts {
    face = faces[at]
    if faces[..at].any(earlier => earlier.panel().overlaps(face.panel())) {
      fail Mistake { item, problem: :fronts_overlap }
    }

    @add_front(item, number_of(at, fronts), front, face)
  }
}

// What follows "door" or "drawer" in a front's name.
fn number_of(at: Size, fronts: [Front]) -> Text {
  if fronts.size > 1 { " {at + 1}" } else { "" }
}

// The shut boxes of a cabinet's drawers.
fn drawer_boxes(cabinet: Cabinet, whole: Face) -> List<Solid> {
  spec spot = Spot { ..spot_of(whole), back: 0 }
  claim if succeeds { are_boxes(result, cabinet, whole.frame, spot) }

  var boxes = List<Solid>()
  for at, front in cabinet.fronts {
    :drawer(drawer) = front.opens else continue
    face = face_of(cabinet.name, front, whole)
    out = Span { low: max(face.out - drawer.travel, 0), high: face.out }
    levels = Span { ..face.levels, high: drawer.box_top else face.levels.high }
    part = Part { item: cabinet.name, detail: "drawer{number_of(at, cabinet.fronts)} box" }
    boxes.push(Solid { part, kind: :body, block: face.frame.place(face.along, out, levels) })
  }

  boxes
}

fn face_of(item: Str, front: Front, whole: Face) -> Face {
  claim if succeeds {
    spot_of(result) == panel_spot(front, spot_of(whole))
      and result.owner == whole.owner
      and result.frame == whole.frame
  }

  along = span(whole.along.low + front.left, front.width else (whole.along.size() - front.left))
  levels = heights(item, front.bottom else whole.levels.low, front.top else whole.levels.high)
  if along.size() <= 0 or not whole.along.covers(along) or not whole.levels.covers(levels) {
    fail Mistake { item, problem: :front_outside }
  }

  if front.opens is :drawer(drawer)
      and drawer.box_top is some(top)
      and not (levels.low < top <= levels.high) {
    fail Mistake { item, problem: :box_outside }
  }

  Face { ..whole, along, levels }
}

// How a single panel opens. It has to get as far as `needs`, and can go on to `extent`.
pub data Opening {
  motion: Motion,
  needs: Int,
  extent: Int,
  unit: Unit,
  opens_at_right: Bool = false,
}

fn Layout.add_front(edit self, item: Str, number: Str, front: Front, face: Face) {
  claim extends(self, old self)
  claim if succeeds {
    has_front(self, item, face.owner, face.frame, spot_of(face), front)
  }

  match front.opens {
    :drawer(drawer) => {
      motion = Motion.slide(face.frame.facing.front)
      opening = Opening { motion, needs: drawer.travel, extent: drawer.travel, unit: :mm }
      @add_mover(Part { item, detail: "drawer{number}" }, opening, face, front.handle)
    }
    :door(door) if door.hinge == :both => {
      middle = face.along.low + face.along.size() / 2
      left = Face { ..face, along: Span { ..face.along, high: middle } }
      right = Face { ..face, along: Span { ..face.along, low: middle } }
      @add_leaf(Part { item, detail: "left door{number}" }, front, door, :left, left)
      @add_leaf(Part { item, detail: "right door{number}" }, front, door, :right, right)
    }
    :door(door) => @add_leaf(Part { item, detail: "door{number}" }, front, door, door.hinge, face)
  }
}

// Adds one panel of a door, which is hung on that side.
fn Layout.add_leaf(edit self, part: Part, front: Front, door: Door, side: HingeSide, leaf: Face) {
  proved require front.opens == :door(door)
  claim extends(self, old self)
  claim if succeeds {
    has_leaf(self, part.item, leaf.owner, leaf.frame, spot_of(leaf), front, side)
  }

  facing = leaf.frame.facing
  shut: Direction = match side {
    :left => facing.right
    :right => facing.left
    :bottom => :up
    :top => :down
    :both => panic("each of a pair is hung on its own side")
  }

  @add_mover(part, door_opening(door, shut, leaf), leaf, front.handle)
}

// A door turns about the edge of its face, which is close to what a concealed hinge does.
fn door_opening(door: Door, shut: Direction, leaf: Face) -> Opening {
  facing = leaf.frame.facing
  hinge = Hinge {
    axis: if shut.axis == :z { facing.left.axis } else { :z },
    shut,
    open: facing.front,
    pivot: leaf.panel().span_toward(shut).low,
    face: leaf.panel().span_toward(facing.front).high,
  }

  Opening {
    motion: :swing(hinge),
    needs: door.needed_angle(),
    extent: door.angle,
    unit: :degrees,
    opens_at_right: shut == facing.right,
  }
}

fn Layout.add_mover(edit self, part: Part, opening: Opening, face: Face, handle: Handle?) {
  claim extends(self, old self)
  claim if succeeds {
    @movers.last() is some(mover)
      and mover.part == part
      and mover.handle.item == part.item
      and mover.owner == face.owner
      and mover.opening == opening
      and carries(mover, face.frame, spot_of(face), handle, opening.opens_at_right)
  }

  claim if succeeds and handle is some(grip) {
    has_solid(
      self,
      part.item,
      :handle,
      face.frame,
      handle_spot(grip, spot_of(face), opening.opens_at_right),
      [],
    )
  }

  handle_part = Part { item: part.item, detail: "{part.detail} handle" }
  var blocks: List<Block> = [face.panel()]
  if handle is some(grip) {
    block = place_handle(part.item, grip, face, from_right: opening.opens_at_right)
    @solids.push(Solid { part: handle_part, kind: :handle, block })
    blocks.push(block)
  }

  sweeps = blocks.map(block => Sweep(block, opening.motion, opening.extent))
  @movers.push(Mover { part, handle: handle_part, owner: face.owner, opening, sweeps })
}

fn place_handle(item: Str, handle: Handle, face: Face, from_right: Bool) -> Block {
  claim if succeeds {
    is_at(result, face.frame, handle_spot(handle, spot_of(face), from_right))
  }

  spare = face.along.size() - handle.width
  inset = handle.inset else (spare / 2)
  along = span(face.along.low + (if from_right { spare - inset } else { inset }), handle.width)
  levels = heights(item, handle.bottom, handle.top)
  if not face.along.covers(along) or not face.levels.covers(levels) {
    fail Mistake { item, problem: :handle_outside }
  }

  face.frame.place(along, span(face.out, handle.projection), levels)
}
