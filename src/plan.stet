// A kitchen as the carpenter enters it. Every length is in millimeters, and every `bottom` and
// `top` is a height above the floor. Left and right are as seen by someone who faces the cabinets.
import json { Json }

// A kilometer is beyond any kitchen, and keeps the geometry far from overflow.
pub const max_length = 1_000_000

pub type Distance = Int where 0 <= it <= max_length
pub type Length = Int where 1 <= it <= max_length

pub type Name = Text
  where not it.is_blank() and it.char_list().all(c => not c.is_unsafe_to_print()),
    "must be one line of printable text"

pub type Compass = north | east | south | west

pub data Plan { room: Room, rows: List<Row> }

pub Plan is Json

// The north and south walls are `width` long, and the east and west walls are `depth` long.
pub data Room { width: Length, depth: Length, height: Length }

// Items that stand side by side, from left to right. A wall may have several rows, such as one of
// base cabinets and one of wall cabinets. Its heights and depth apply to items that give none.
pub data Row {
  name: Name,
  at: Position,
  bottom: Distance = 0,
  top: Length,
  depth: Length,
  items: List<Item>,
} where bottom < top, "the top must be above the bottom"

pub type Position = wall(Compass) | island(Island)

// A row that stands free. Its back left corner is `x` from the west wall and `y` from the north
// one.
pub data Island { x: Distance, y: Distance, facing: Compass, length: Length }

pub type Item = cabinet(Cabinet) | appliance(Appliance) | filler(Filler) | gap(Gap)

pub Item is Json { tag = :member("type") }

pub data Cabinet { name: Name, width: Length }
pub data Appliance { name: Name, width: Length }
pub data Filler { width: Length }
pub data Gap { width: Length }

pub fn Item.width(self) -> Length {
  match self {
    :cabinet(cabinet) => cabinet.width
    :appliance(appliance) => appliance.width
    :filler(filler) => filler.width
    :gap(gap) => gap.width
  }
}

// Reads a plan from JSON. An unknown field is refused, so that a misspelled one can't go unchecked.
pub fn read_plan(source: [u8]) -> Plan { json.decode_strict<Plan>(source) }
