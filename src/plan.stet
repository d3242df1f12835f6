// A kitchen as the carpenter enters it. Every length is in millimeters, and every `bottom` and
// `top` is a height above the floor. Left and right are as seen by someone who faces the cabinets.
import json { Json }
import ./findings { Rule }

// A kilometer is beyond any kitchen, and keeps the geometry far from overflow.
pub const max_length = 1_000_000

pub type Distance = Int where 0 <= it <= max_length
pub type Length = Int where 1 <= it <= max_length

pub type Name = Text
  where not it.is_blank() and it.char_list().all(c => not c.is_unsafe_to_print()),
    "must be one line of printable text"

pub type Compass = north | east | south | west

pub data Plan {
  room: Room,
  guidelines: Guidelines,
  rows: List<Row>,
  fixtures: List<Fixture> = [],
  waivers: List<Waiver> = [],
}

pub Plan is Json { is_saved = true }

// The north and south walls are `width` long, and the east and west walls are `depth` long.
pub data Room { width: Length, depth: Length, height: Length }

// The carpenter's own standards, which a customer may waive.
pub data Guidelines {
  aisle: Distance,          // the clear floor in front of each cabinet and appliance
  passage: Distance,        // the narrowest place on the way to any of them
  headroom: Length = 2000,  // anything that's higher isn't in a person's way
  open_together: OpenTogether = :everything,
  countertop: List<Landing> = [],
  filler_widths: List<Length> = [10, 20, 30, 40, 50, 60, 80, 100, 150],  // those he would cut
}

pub table WorkArea | takes_countertop: Bool {
  sink             | true
  hob              | true
  oven             | false
  fridge           | false
  prep             | false
}

// The free countertop that a work area should have: so much on either side, and so much on the
// other. Each stretch may begin up to `within` away, past an air gap or an end panel.
pub data Landing {
  beside: WorkArea,
  one_side: Distance,
  other_side: Distance = 0,
  within: Distance = 0,
} where other_side <= one_side, "other_side can't be longer than one_side"

// Which doors and drawers must be able to stand open at once. `appliances` lets two cabinets clash.
pub type OpenTogether = everything | appliances | nothing

// A customer's agreement to let one item break one guideline. With `other`, it covers only what's
// found between those two items.
pub data Waiver { rule: Rule, item: Name, other: Name? = none, customer: Name }

// Something that's already there, such as a chimney breast or a radiator. Its northwest corner is
// `x` from the west wall and `y` from the north one. With no top, it reaches the ceiling.
pub data Fixture {
  name: Name,
  x: Distance,
  y: Distance,
  width: Length,
  depth: Length,
  bottom: Distance = 0,
  top: Length? = none,
}

// Items that stand side by side, from left to right. A wall may have several rows, such as one of
// base cabinets and one of wall cabinets. Its heights and depth apply to items that give none.
pub data Row {
  name: Name,
  at: Position,
  bottom: Distance = 0,
  top: Length,
  depth: Length,
  countertop: Countertop? = none,
  items: List<Item>,
} where bottom < top, "the top must be above the bottom"

// It lies on the row's top, and sticks out by `overhang` at the front.
pub data Countertop { thickness: Length, overhang: Distance = 0 }

pub type Position = wall(Compass) | island(Island)

// A row that stands free. Its back left corner is `x` from the west wall and `y` from the north
// one.
pub data Island { x: Distance, y: Distance, facing: Compass, length: Length }

pub type Item =
  | cabinet(Cabinet)
  | appliance(Appliance)
  | filler(Filler)
  | gap(Gap)
  | doorway(Doorway)
  | window(Window)

pub Item is Json { tag = :member("type") }

// Its depth is measured to the face of its shut doors, without their handles.
pub data Cabinet {
  name: Name,
  width: Length,
  min_width: Length? = none,
  bottom: Distance? = none,
  top: Length? = none,
  depth: Length? = none,
  fronts: List<Front> = [],
  work_area: WorkArea? = none,
  built_in: List<Appliance> = [],  // each is centered in it, and has fronts as wide as it
  panel: Length = 18,              // how thick its sides, top and bottom are
} where (min_width else width) <= width, "min_width can't be over the width"

// No suggestion leaves it narrower than this.
pub fn Cabinet.least_width(self) -> Length { @min_width else ((@width + 1) / 2) }

pub data Appliance {
  name: Name,
  width: Length,
  bottom: Distance? = none,
  top: Length? = none,
  depth: Length? = none,
  setback: Distance = 0,  // how far its back stands from the back of the row
  covered: Bool = true,   // whether the countertop runs over it, if it's below the surface
  fronts: List<Front> = [],
  clearances: List<Clearance> = [],
  work_area: WorkArea? = none,
}

pub type Side = left | right | back | front | above | below

// Space that the maker requires to be empty. Beside the appliance, it's at the appliance's own
// heights unless it gives others, as a hob's does.
pub data Clearance { side: Side, distance: Distance, bottom: Distance? = none, top: Length? = none }
  where side is not :above | :below or (bottom is none and top is none),
    "a clearance above or below takes no heights"

pub data Filler { width: Length }
pub data Gap { width: Length, covered: Bool = false }

// Doorways and windows are gaps in their row, and may have doors or casements that open inward.
pub data Doorway { name: Name, width: Length, top: Length, fronts: List<Front> = [] }

pub data Window {
  name: Name,
  width: Length,
  bottom: Distance,
  top: Length,
  fronts: List<Front> = [],
}

// A door or a drawer. It starts `left` from its item's left edge, and covers the rest of the item's
// face unless it says otherwise.
pub data Front {
  opens: Action,
  left: Distance = 0,
  width: Length? = none,
  bottom: Distance? = none,
  top: Length? = none,
  handle: Handle? = none,
}

pub type Action = drawer(Drawer) | door(Door)

pub Action is Json { tag = :member("type") }

// In a cabinet, its box rises from the front's bottom to `box_top`, or else to the front's top.
pub data Drawer { travel: Length, box_top: Length? = none }

// `both` is a pair of doors that share the front equally.
pub type HingeSide = left | right | both | top | bottom

pub type Degrees = Int where 1 <= it <= 180

// The hinge lets the door swing to `angle`. The door is of no use unless it reaches `needs`.
pub data Door {
  hinge: HingeSide,
  angle: Degrees = 90,
  needs: Degrees? = none,
  reversible: Bool? = none,
} where (needs else angle) <= angle, "a door can't need a wider angle than its hinge has"

pub fn Door.needed_angle(self) -> Degrees { @needs else min(@angle, 90) }

// `inset` is its distance from the opening edge of a door that's hinged at a side, and from the
// left edge of any other front. Without one, it's centered.
pub data Handle {
  width: Length,
  projection: Length,
  bottom: Distance,
  top: Length,
  inset: Distance? = none,
}

pub fn Item.width(self) -> Length {
  match self {
    :cabinet(cabinet) => cabinet.width
    :appliance(appliance) => appliance.width
    :filler(filler) => filler.width
    :gap(gap) => gap.width
    :doorway(doorway) => doorway.width
    :window(window) => window.width
  }
}

pub fn Item.name(self) -> Name? {
  match self {
    :cabinet(cabinet) => cabinet.name
    :appliance(appliance) => appliance.name
    :doorway(doorway) => doorway.name
    :window(window) => window.name
    :filler(_) | :gap(_) => none
  }
}

// The item's name, and those of the appliances that are built into it.
pub fn Item.names(self) -> List<Text> {
  var names = List<Text>()
  if @name() is some(name) { names.push(name) }
  if self is :cabinet(cabinet) {
    for appliance in cabinet.built_in { names.push(appliance.name) }
  }

  names
}

// Every name that the plan gives to something.
pub fn Plan.names(self) -> List<Text> {
  var names = List<Text>()
  for fixture in @fixtures { names.push(fixture.name) }
  for row in @rows {
    names.push(row.name)
    for item in row.items { names += item.names() }
  }

  names
}

// Reads a plan from JSON. An unknown field is refused, so that a misspelled one can't go unchecked.
pub fn read_plan(source: [u8]) -> Plan { json.decode_strict<Plan>(source) }

// Writes a plan as JSON, laid out for a person to read and edit.
pub fn write_plan(plan: Plan) -> Text {
  claim json.means(result, plan)
  claim if read_plan(result) returns saved { saved == plan }

  json.pretty(json.encode(plan)) + "\n"
}
