// The space that a moving part passes through as its door or drawer opens.
import ./space {
  Block, Direction, at_separate_heights, has_volume, is_within_clearance, meets_after,
}
import ./swing { Hinge, Wedge }

pub type Motion = slide(Direction) | swing(Hinge)

pub type Sweep {
  pub readonly part: Block,  // where it is when it's shut
  pub readonly motion: Motion,
  pub readonly extent: Int,  // in millimeters for a slide, and in degrees for a swing
  wedges: List<Wedge>,
  reach: Block,  // holds the whole path, so that most obstacles are ruled out at once
}
  claim if is_level(@motion) { @reach.z == @part.z }

pub fn Sweep.new(part: Block, motion: Motion, extent: Int) -> Sweep {
  claim result.part == part and result.motion == motion and result.extent == extent

  match motion {
    :slide(toward) => Sweep {
      part,
      motion,
      extent,
      wedges: [],
      reach: part.stretched(toward, extent),
    }
    :swing(hinge) => {
      wedges = hinge.wedges(part, extent)
      Sweep { part, motion, extent, reach: hinge.reach(part, wedges), wedges }
    }
  }
}

// How far the part opens freely before it hits the obstacle, or none if it never does.
pub fn Sweep.first_contact(self, obstacle: Block) -> Int? {
  // A drawer never passes through an obstacle unnoticed, and one that's stopped really is.
  claim if @motion is :slide(toward) and not @part.overlaps(obstacle) {
    every pulled in 0..=@extent {
      if meets_after(@part, toward, pulled, obstacle) { result is some(free) and free < pulled }
    }
  }

  claim if @motion is :slide(toward) and result is some(free) and has_volume(@part) {
    free < @extent and meets_after(@part, toward, free + 1, obstacle)
  }

  claim if @motion is :slide(toward) {
    (result is some(free) and free < @extent)
      == is_within_clearance(obstacle, @part, toward, @extent)
  }

  claim if is_level(@motion) and at_separate_heights(@part, obstacle) { result is none }

  match @motion {
    :slide(toward) => @part.free_distance(obstacle, toward, @extent)
    :swing(hinge) => {
      if not @reach.overlaps(obstacle) { return none }
      @wedges.find_where(wedge => wedge.meets_block(hinge, obstacle))
    }
  }
}

// Whether the two parts can touch, if each may be opened by any amount up to the one that's given.
pub fn Sweep.crosses(self, limit: Int, other: Sweep, other_limit: Int) -> Bool {
  require 0 < limit <= @extent, 0 < other_limit <= other.extent

  claim if is_level(@motion) and is_level(other.motion) and at_separate_heights(@part, other.part) {
    not result
  }

  if not @reach.overlaps(other.reach) { return false }
  match (@motion, other.motion) {
    (:slide(toward), :slide(other_toward)) =>
      @part.stretched(toward, limit).overlaps(other.part.stretched(other_toward, other_limit))
    (:slide(toward), :swing(_)) =>
      other.first_contact(@part.stretched(toward, limit)) is some(free) and free < other_limit
    (:swing(_), :slide(toward)) =>
      @first_contact(other.part.stretched(toward, other_limit)) is some(free) and free < limit
    (:swing(hinge), :swing(other_hinge)) => {
      near = other.wedges[..other_limit].filter(wedge => wedge.meets_block(other_hinge, @reach))
      @wedges[..limit].any(wedge => {
        wedge.meets_block(hinge, other.reach)
          and near.any(each => wedge.meets_wedge(hinge, @part, each, other_hinge, other.part))
      })
    }
  }
}

// Whether a part stays at its own heights as it moves. One that's hinged at its top or bottom
// doesn't.
pub spec fn is_level(motion: Motion) -> Bool {
  match motion {
    :slide(toward) => toward.axis != :z
    :swing(hinge) => hinge.shut.axis != :z and hinge.open.axis != :z
  }
}
