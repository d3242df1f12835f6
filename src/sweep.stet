// The space that a moving part passes through as its door or drawer opens.
import ./space { Block, Direction, at_separate_heights, has_volume, meets_after }

// How far a slide goes is in millimeters.
pub type Motion = slide(Direction)

pub data Sweep { part: Block, motion: Motion, extent: Int }

// How far the part opens freely before it hits the obstacle, or none if it never does.
pub fn Sweep.first_contact(self, obstacle: Block) -> Int? {
  // A drawer never passes through an obstacle unnoticed, and one that's stopped really is.
  claim if @motion is :slide(toward) and not @part.overlaps(obstacle) {
    every pulled in 0..=@extent {
      if meets_after(@part, toward, pulled, obstacle) { result is some(free) and free < pulled }
    }
  }

  claim if @motion is :slide(toward) and result is some(free) and has_volume(@part) {
    free < @extent and meets_after(@part, toward, free + 1, obstacle)
  }

  claim if @is_level() and at_separate_heights(@part, obstacle) { result is none }

  match @motion {
    :slide(toward) => @part.free_distance(obstacle, toward, @extent)
  }
}

// Whether the part stays at its own heights as it moves.
pub fn Sweep.is_level(self) -> Bool {
  match @motion {
    :slide(toward) => toward.axis != :z
  }
}
