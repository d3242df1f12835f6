// Where the entered numbers put a door or a drawer and its handle, and how it opens.
part of layout

// Whether each front is on the face of `whole`, and can be opened.
spec fn has_fronts(
  layout: Layout,
  item: Str,
  owner: Owner,
  frame: Frame,
  whole: Spot,
  fronts: [Front],
) -> Bool {
  every front in fronts {
    has_front(layout, item, owner, frame, panel_spot(front, whole), front)
  }
}

spec fn panel_spot(front: Front, whole: Spot) -> Spot {
  left = whole.left + front.left
  Spot {
    left,
    right: if front.width is some(width) { left + width } else { whole.right },
    back: whole.front - 1,
    front: whole.front,
    bottom: if front.bottom is some(bottom) { bottom } else { whole.bottom },
    top: if front.top is some(top) { top } else { whole.top },
  }
}

// The shut box of a drawer on the face of that cabinet.
pub spec fn box_spot(front: Front, drawer: Drawer, cabinet: Spot) -> Spot {
  panel = panel_spot(front, cabinet)
  back = max(cabinet.front - drawer.travel, cabinet.back)
  Spot { ..panel, back, top: given_or(drawer.box_top, panel.top) }
}

spec fn has_front(
  layout: Layout,
  item: Str,
  owner: Owner,
  frame: Frame,
  panel: Spot,
  front: Front,
) -> Bool {
  middle = panel.left + (panel.right - panel.left) / 2
  match front.opens {
    :drawer(_) => has_leaf(layout, item, owner, frame, panel, front, none)
    :door(door) if door.hinge == :both => has_leaf(
      layout,
      item,
      owner,
      frame,
      Spot { ..panel, right: middle },
      front,
      :left,
    ) and has_leaf(layout, item, owner, frame, Spot { ..panel, left: middle }, front, :right)
    :door(door) => has_leaf(layout, item, owner, frame, panel, front, door.hinge)
  }
}

// `hinge` is the side that this one panel is hung on, or none for a drawer.
pub spec fn has_leaf(
  layout: Layout,
  item: Str,
  owner: Owner,
  frame: Frame,
  panel: Spot,
  front: Front,
  hinge: HingeSide?,
) -> Bool {
  (any mover in layout.movers {
    mover.part.item == item
      and mover.handle.item == item
      and mover.owner == owner
      and carries(mover, frame, panel, front.handle, hinge == :left)
      and opens_as_entered(mover.opening, mover.sweeps[0].part, frame.facing, front, hinge)
  })
    and match front.handle {
      some(handle) =>
        has_solid(layout, item, :handle, frame, handle_spot(handle, panel, hinge == :left), [])
      none => true
    }
}

// Whether the panel and its handle move together, all the way.
spec fn carries(
  mover: Mover,
  frame: Frame,
  panel: Spot,
  handle: Handle?,
  from_right: Bool,
) -> Bool {
  mover.sweeps.size == (if handle is none { 1 } else { 2 })
    and (every sweep in mover.sweeps {
      sweep.motion == mover.opening.motion and sweep.extent == mover.opening.extent
    })
    and is_at(mover.sweeps[0].part, frame, panel)
    and match handle {
      some(grip) => is_at(mover.sweeps[1].part, frame, handle_spot(grip, panel, from_right))
      none => true
    }
}

spec fn handle_spot(handle: Handle, panel: Spot, from_right: Bool) -> Spot {
  inset = if handle.inset is some(given) {
    given
  } else {
    (panel.right - panel.left - handle.width) / 2
  }

  left = if from_right { panel.right - inset - handle.width } else { panel.left + inset }
  Spot {
    left,
    right: left + handle.width,
    back: panel.front,
    front: panel.front + handle.projection,
    bottom: handle.bottom,
    top: handle.top,
  }
}

spec fn opens_as_entered(
  opening: Opening,
  panel: Block,
  facing: Facing,
  front: Front,
  hinge: HingeSide?,
) -> Bool {
  match front.opens {
    :drawer(drawer) => opening.motion == :slide(facing.front)
      and opening.needs == drawer.travel
      and opening.extent == drawer.travel
    :door(door) => opening.extent == door.angle
      and opening.needs == (if door.needs is some(needs) { needs } else { min(door.angle, 90) })
      and opening.motion is :swing(line)
      and hinge is some(side)
      and is_hung(line, panel, facing, side)
  }
}

// Whether the hinge runs along that edge of the panel's face, and lets it out into the room.
spec fn is_hung(hinge: Hinge, panel: Block, facing: Facing, side: HingeSide) -> Bool {
  (edge, shut) = match side {
    :left | :both => (facing.left, facing.right)
    :right => (facing.right, facing.left)
    :top => (Direction.up, Direction.down)
    :bottom => (Direction.down, Direction.up)
  }

  hinge.shut == shut
    and hinge.open == facing.front
    and hinge.axis != shut.axis
    and hinge.axis != facing.front.axis
    and hinge.pivot == -reach_toward(panel, edge)
    and hinge.face == reach_toward(panel, facing.front)
}

spec fn reach_toward(block: Block, toward: Direction) -> Int {
  match toward {
    :east => block.x.high
    :west => -block.x.low
    :south => block.y.high
    :north => -block.y.low
    :up => block.z.high
    :down => -block.z.low
  }
}
