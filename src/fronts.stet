// Places doors and drawers, with their handles, on the face of a cabinet or an appliance.
part of layout

// A door or a drawer. It has to open as far as `needs`.
pub data Mover {
  part: Part,
  handle: Part,
  needs: Int,
  unit: Unit,
  sweeps: List<Sweep>,  // its panel, and its handle if it has one
}

// An upright rectangle that's `out` from the back of its row.
data Face { frame: Frame, along: Span, out: Int, levels: Span }

// A panel is taken as the last millimeter behind its face, since the rest of it follows in its
// path.
fn Face.panel(self) -> Block { @frame.place(@along, span(@out - 1, 1), @levels) }

fn Layout.add_fronts(edit self, item: Str, fronts: [Front], whole: Face) {
  faces = fronts.map(front => face_of(item, front, whole))
  for at, front in fronts {
    face = faces[at]
    if faces[..at].any(earlier => earlier.panel().overlaps(face.panel())) {
      fail Mistake { item, problem: :fronts_overlap }
    }

    number = if fronts.size > 1 { " {at + 1}" } else { "" }
    @add_mover(Part { item, detail: "drawer{number}" }, front, face)
  }
}

fn face_of(item: Str, front: Front, whole: Face) -> Face {
  along = span(whole.along.low + front.left, front.width else (whole.along.size() - front.left))
  levels = heights(item, front.bottom else whole.levels.low, front.top else whole.levels.high)
  if along.size() <= 0 or not whole.along.covers(along) or not whole.levels.covers(levels) {
    fail Mistake { item, problem: :front_outside }
  }

  Face { ..whole, along, levels }
}

fn Layout.add_mover(edit self, part: Part, front: Front, face: Face) {
  handle_part = Part { item: part.item, detail: "{part.detail} handle" }
  var blocks: List<Block> = [face.panel()]
  if front.handle is some(handle) {
    block = place_handle(part.item, handle, face)
    @solids.push(Solid { part: handle_part, kind: :handle, block })
    blocks.push(block)
  }

  :drawer(drawer) = front.opens
  motion = Motion.slide(face.frame.facing.front)
  sweeps = blocks.map(block => Sweep { part: block, motion, extent: drawer.travel })
  @movers.push(Mover { part, handle: handle_part, needs: drawer.travel, unit: :mm, sweeps })
}

fn place_handle(item: Str, handle: Handle, face: Face) -> Block {
  spare = face.along.size() - handle.width
  along = span(face.along.low + (handle.inset else (spare / 2)), handle.width)
  levels = heights(item, handle.bottom, handle.top)
  if not face.along.covers(along) or not face.levels.covers(levels) {
    fail Mistake { item, problem: :handle_outside }
  }

  face.frame.place(along, span(face.out, handle.projection), levels)
}
