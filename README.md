# Kitchen Layout Check

This program checks a custom kitchen plan before you price it or cut any wood. You enter the room, the
cabinets and the appliances, with the makers' clearances and your own guidelines. It opens every door and
drawer at its own height, and checks those clearances, the walking space and the countertop beside each
work area. Where a reversed hinge, a filler strip, an air gap or a shorter row would help, it says so.
It's a library, with a small command.

## Checking a plan
A plan is a JSON file. This one is [examples/corner.json](examples/corner.json), in which a drawer and an
oven meet at a corner. Lengths are in millimeters.

```json
{
  "room": {"width": 2400, "depth": 2400, "height": 2400},
  "guidelines": {"aisle": 1000, "passage": 800, "open_together": "nothing"},
  "rows": [
    {"name": "north base", "at": {"wall": "north"}, "top": 870, "depth": 600, "items": [
      {"type": "cabinet", "name": "corner", "width": 600},
      {"type": "cabinet", "name": "pans", "width": 600,
       "fronts": [{"opens": {"type": "drawer", "travel": 500}, "bottom": 700}]},
      {"type": "gap", "width": 1200}
    ]},
    {"name": "west base", "at": {"wall": "west"}, "top": 870, "depth": 600, "items": [
      {"type": "gap", "width": 1200},
      {"type": "appliance", "name": "oven", "width": 600,
       "fronts": [{"opens": {"type": "door", "hinge": "bottom"}, "bottom": 270,
                   "handle": {"width": 560, "projection": 50, "bottom": 780, "top": 800}}]},
      {"type": "gap", "width": 600}
    ]}
  ]
}
```

Build the program once, and then give it the plan's file, or the plan itself on standard input.

    stet build
    tmp/main examples/corner.json

It prints this report:

```text
The plan is unbuildable.

Must be fixed:
- blocked: pans (drawer) hits oven (door handle) after 20 mm, but has to open 500 mm

Suggestions, each tried on its own:
- Put a 50 mm filler left of pans, and take that from the 1200 mm gap (item 3). The plan is then sound.
    cures blocked: pans (drawer) hits oven (door handle) after 20 mm, but has to open 500 mm
```

A plan is **unbuildable** if something must be fixed, and **awkward** if it only breaks a guideline. It's
**sound** if nothing was found, or the customer has waived all that was. Before you cut from a sound plan,
read the [known limits](#known-limits). Each line of a report begins with one of these rules:

| Rule | What was found | Can it be waived? |
|-|-|-|
| `length` | A row doesn't add up to its wall | No |
| `overlap` | Two things are in the same place, or an appliance doesn't fit its housing or runs into a drawer's box | No |
| `blocked` | A door or drawer can't open as far as it has to | No |
| `clearance` | An appliance lacks space that its maker requires | No |
| `knock` | A door opens far enough, but hits something before its hinge stops | Yes |
| `clash` | Two doors or drawers can't both be open | Yes |
| `aisle` | There's too little room to stand in front of something | Yes |
| `passage` | The way to something, or what's left of a doorway, is too narrow | Yes |
| `countertop` | There's too little free countertop beside a work area | Yes |

The command exits with 0 for a sound plan, 3 for an awkward one and 4 for an unbuildable one. It exits
with 2 if the plan can't be read or contradicts itself, or if `--save` is given without `--mend`. It exits
with 1 if the plan wasn't saved or the output was lost.

## Mending a plan
Each suggestion in a report is tried on its own. For one set of changes that work together, add `--mend`:

    tmp/main --mend examples/u_shape.json

That makes the best suggestion, judges the changed plan, and goes on until none is left. It prints
[the changes, the rows as mended and the mended plan's report](examples/u_shape_mended.txt), and exits
by that plan's verdict. With nothing to change, it prints the plain report alone. Each change takes
about as long as a plain report does. The plan may still be unbuildable, even where changes by hand
would cure it.

With `--mend`, `--save FILE` also writes the mended plan, for you to read, edit and check again. Each
narrowed cabinet has its `min_width` there. It never replaces a file, and prints no report if it can't save.

A row that's short by no more than the widest of `filler_widths` gets a filler that's cut to fit. One
that's too long by no more than that is shortened at one gap, filler or cabinet. Neither is done if it
makes a fault (something that must be fixed) new or worse.

A plan doesn't say which clearance belongs to a hinge. So an appliance's door is never reversed, built in
or not, if its largest left and largest right clearances differ. A side with none counts as 0.

## Known limits
**A plan can be called sound in these cases, so look for yourself.**
- The countertop stops at a cabinet that's any taller than its row, even by 1 mm, and the report doesn't
  say so.
- A built-in appliance may be taller or deeper than its housing, and the report doesn't say so.
- A cabinet is taken to have no board at an end that its appliance sticks out of or is level with, however
  little of the appliance is inside. So a narrow door may swing through that end, and no clearance is
  measured to it.
- The clearance above an appliance that hangs under its cabinet isn't measured to that cabinet's
  underside.
- Any built-in appliance that has no fronts and reaches the countertop's surface is taken for a hob, so an
  oven that's entered that way passes in an opening that's too narrow for it.
- A `passage` waiver for the first doorway passes every narrow passage in the room, unless it also names an
  `other` item.
- Wall cabinets over a countertop with no cabinets under it have no aisle check at all.
- Countertop counts as free however little room is over it, even under a cabinet that's 1 mm above it.
- Shortening a row can slide a cabinet over a window that's entered in another row.
- A suggestion or a mend may narrow the sink to gain countertop beside it, down to half its width unless
  you give it a `min_width`.
- A suggestion or a mend may leave a door uselessly narrow, such as 10 mm, if that door has no handle and
  no `width` of its own.

**The report can be wrong in these cases.**
- An overlap is given by its least dimension, so a 30 mm countertop is never said to run more than 30 mm
  into anything. A suggestion or a mend may then push it further in, and the plan stays unbuildable.
- A unit is said to have an aisle of 0 mm if the countertop that overhangs it belongs to another row.
- Something deeper that's just above or below a unit, such as a cabinet over a fridge or open shelves under
  a wall cabinet, can be taken for the far side of an aisle of 0 mm.
- If a row of wall cabinets has a `countertop` that touches the ceiling, a sink below it can be said to have
  no countertop beside it.

**You may have to wait, or make a change by hand, in these cases.**
- `--mend` can take minutes on a kitchen of 32 cabinets or more, and it prints nothing meanwhile.
- Rows on one wall aren't shortened together, so a tall unit at the end of a wall that's too short can stop
  the mend.
- A short row gets no filler if the next wall's cabinet has the corner. Where the corner is free, the filler
  goes there even if it then stands alone.
- The names `north wall`, `east wall`, `south wall`, `west wall`, `floor` and `ceiling` are taken, so a row
  or an item with one of them is refused with `another item has this name`.

## Writing a plan
Start from [examples/cottage.json](examples/cottage.json), a fuller plan whose report is
[examples/cottage.txt](examples/cottage.txt). Lengths are whole millimeters. Every
`bottom` and `top` is a height above the floor. Left and right are as you face the cabinets. `x` and
`y` are distances from the west and the north wall. Each name has to be different. Fields in
brackets may be left out.

| Part | Fields |
|-|-|
| plan | `room`, `guidelines`, `rows`, [`fixtures`], [`waivers`] |
| room | `width` (west to east), `depth`, `height` |
| guidelines | `aisle`, `passage`, [`headroom`: 2000], [`open_together`: `everything`, or `appliances` or `nothing`], [`countertop`: a list], [`filler_widths`: 10, 20, 30, 40, 50, 60, 80, 100, 150] |
| countertop guideline | `beside` (`sink`, `hob`, `oven`, `fridge` or `prep`), `one_side`, [`other_side`: 0], [`within`: 0, how far away the countertop may begin] |
| row | `name`, `at`, [`bottom`: 0], `top`, `depth`, [`countertop`: `thickness`, [`overhang`]], `items` from left to right |
| a row's `at` | `{"wall": "north"}`, or `{"island": {…}}` with its back left corner's `x` and `y`, `facing` and `length` |
| `"type": "cabinet"` | `name`, `width`, [`min_width`: half the width, rounded up. No suggestion leaves it narrower], [`bottom`, `top`, `depth`: the row's], [`fronts`], [`work_area`], [`built_in`: appliances], [`panel`: 18] |
| `"type": "appliance"` | `name`, `width`, [`bottom`, `top`, `depth`: the row's or the cabinet's], [`setback`: 0], [`covered`: true], [`fronts`], [`clearances`], [`work_area`] |
| `"type": "filler"` | `width` |
| `"type": "gap"` | `width`, [`covered`: false] |
| `"type": "doorway"` | `name`, `width`, `top`, [`fronts`] |
| `"type": "window"` | `name`, `width`, `bottom`, `top`, [`fronts`] |
| front | `opens`, [`left`, `width`, `bottom`, `top`: the whole face], [`handle`] |
| `opens`, `"type": "drawer"` | `travel`, [`box_top`: the front's top. It has to be above the front's bottom, and no higher than its top] |
| `opens`, `"type": "door"` | `hinge` (`left`, `right`, `both`, `top` or `bottom`), [`angle`: 90], [`needs`: 90, or `angle` if that's less], [`reversible`: true only for a cabinet] |
| handle | `width`, `projection`, `bottom`, `top`, [`inset`: centered. It's from a side-hung door's opening edge, and otherwise from the left] |
| clearance | `side` (`left`, `right`, `back`, `front`, `above` or `below`), `distance`, [`bottom`, `top`: the appliance's] |
| fixture | `name`, `x`, `y`, `width`, `depth`, [`bottom`: 0], [`top`: the ceiling] |
| waiver | `rule`, `item`, [`other`: a second item], `customer` |

Each row fills its whole wall, so in a corner one row has a gap where the other stands. `covered`
says whether the row's countertop runs over an item. An appliance that reaches the countertop's surface
is always taken to stand free, even with `"covered": true`. Any lower one has to fit under the
countertop, unless it has `"covered": false`.

If a maker requires a door to open past 90°, give that as its `needs`. For a built-in appliance, enter
the sizes of the body that goes into the opening, and not those of a front or a trim that overlaps the
cabinet. Its door and handle are put at `setback` plus `depth`, so give it the `setback` that brings
them to where they really are. A front that's behind the cabinet's face needs a `left` and a `width`
that fit between the sides.

Cupboard doors that hide all of an appliance's front are assumed to stand open at a right angle,
handles and all, while that front is opened, even if they could go further. The front can be blocked by
them or knock against them there, but never clashes with them. A door whose `needs` is under 90° counts
as shut.

A cabinet's drawer has a box, which is as wide as its front and rises from the front's bottom to
`box_top`. It reaches back from the face by its `travel`, but not past the cabinet's back. The shut box
counts only against that cabinet's built-in appliances, hobs included, and their clearances.

[NOTES.md](NOTES.md) says how each thing is measured.

## As a library
A plan is a plain value, whose types are in src/plan.stet. The library uses no files or other ports,
and is imported only within this project. `kitchen.judge` judges a plan, `advice.suggest` lists the
changes that would help, and `mending.mend` makes them.

```stet
import /src/mending { mend }
import /src/plan { Plan }

// The plan to cut from, if a mend makes it one that can be built.
fn buildable(plan: Plan) -> Plan? {
  mending = mend(plan)
  if mending.judgment.verdict == :unbuildable { none } else { mending.plan }
}
```

## What's proved, and what's tested
The proofs are about every plan that gets a verdict. That a valid plan gets one is only tested.
Some proofs assume that names differ, and refusing a repeated name is only tested. The millimeters and
degrees that a report prints are only tested too.

**From the entered numbers to the verdict,** it's proved that no plan is passed:
- With a built-in appliance that's too wide for its housing's opening, or that ends within the top or
  bottom board. It may still be taller or deeper than the housing. This leaves out one that's wholly
  above or below its cabinet, and a hob, which is any that has no fronts and reaches the countertop's
  surface.
- With a drawer's box in a built-in appliance of its cabinet, or in that appliance's clearance.

**Placing.** It's proved that each wall, fixture, cabinet, appliance, filler, countertop, doorway,
work area, door, drawer, hinge, handle and clearance is placed where the entered numbers say, and so
are the panels and the drawers' boxes around a built-in appliance. These are only tested:
- That nothing else is placed.
- Which parts may touch, such as an oven and its housing, or a hob and the countertops it's let into.
- That a built-in appliance is refused unless it's at its cabinet, and a `box_top` unless it's within
  its front.
- The edges of a built-in appliance's front.
- Which of a cabinet's boards, fronts and handles are in the way of its own appliance's doors and
  drawers, which doors stand open for those, and where they then are. Also that its whole body is in
  their way, if the appliance is wholly above or below it.
- That a cabinet's shut fronts count against its appliance's clearances.
- Which units need room in front of them, how wide and deep each is taken to be for that, and which part
  is its body. So it's only tested that a plinth never hides an aisle.
- Which wall or island each part is counted with, in an aisle.

**Of the placed parts,** the rules below are proved. They rely on finding where a door swings, and
whether two fronts' paths cross, and both of those are only tested.
- A plan is unbuildable just when a row doesn't add up exactly to its wall, two things overlap, an
  appliance runs into a drawer's box or a panel that it has to fit, something is inside a required
  clearance, or a door or drawer is found to stop short. No waiver changes that.
- An appliance that's inside its cabinet runs into a panel just when it doesn't fit the opening.
- Whether a drawer meets something within its travel is found exactly, to the millimeter.
- An aisle is listed just when something other than a handle is too near the middle half of a unit's
  fronts. Each fixture, island or wall that narrows it is listed. This leaves out a unit whose own body
  is above a countertop or another unit's body.
- A work area is listed just when too little countertop is free on a line through its middle. An
  appliance that's let in takes some up even when it's flush, though which ones are let in is only tested.
  The line takes no account of height. A top on the wall cabinets counts as countertop, and whatever
  rests on that top counts as taking up the countertop below.
- A doorway is listed unless a square as wide as the passage can stand in it, clear of everything
  below the headroom but handles. Whether the square can walk there, or to a unit, is only tested.
- A knock is listed just when a door is found to hit something after it's open far enough. A clash is
  listed just when two fronts that have to be open together are found to cross. No front clashes with
  a door that stands open for it.
- Every overlap, blocked front, knock and clash that's listed is between two things that share some
  height, unless it's about a door that drops or lifts. The heights that those pass are only tested.
- A plan is sound just when everything that's listed is waived. A waiver excuses only the guideline
  that it names, in findings where its item is either party. Every `passage` finding names the first
  doorway, so a waiver for that doorway, with no `other`, excuses them all.

**Suggestions** are checked on every call, by judging a copy of the plan with the change made. It's
proved that `suggest` returns none that fails this check:
- It has the copy's verdict, and cures at least one finding that isn't waived. All that it calls cured
  is gone. For an aisle, the unit then has none listed to any part of that wall, island or fixture.
- No fault (a finding that must be fixed) is new or worse. Its causes are just the broken guidelines that
  are new or worse, or have lost their waivers. That compares the listed findings, which give only a
  part's worst contact with each item. How bad a finding is, and so what counts as worse, is only tested.
- It has causes only if it cures a fault.
- It gets no filler into a fault, and no trouble that it calls cured has passed to a filler or
  the countertop over one. Finding the troubles of each filler and its countertop is only tested.

It's also proved that:
- A reversed hinge, or a filler or a gap beside an item, leaves each row adding up to what it did.
- Only a row that's too long is shortened, and it then adds up to its wall.
- No change takes a cabinet below its least width.
- No suggestion reverses a door of an appliance whose largest left and right clearances differ.

The rest of what a change does is only tested, such as leaving doorways and windows where they are, and
appliances and their clearances as they were entered. So is that a helpful change is offered, and which
one that is.

**A mend** is proved to end. That it ends with a plan, and not in a panic, is only tested. It's proved
of that plan that:
- No fault is new or worse than as entered, every row that added up still does, and the waivers are the
  same.
- Each row that it shortened was too long as entered, and adds up to its wall.
- Each cabinet is still in its row, has the least width that it was entered with, and is at least that
  wide.
- Its judgment is the one that it gets afresh, and the program has nothing more to suggest, so mending
  it again changes nothing. It may still be unbuildable, even where changes by hand would cure it.
- If the text that's written for it is read back, that gives the very same plan. That the text is
  accepted, and that it's what `--save` writes, whole and never over a file, are only tested.

Which suggestion is the best, and what a mend prints, are only tested.

**Tests.** Thousands of drawn kitchens, with every kind of part, are compared with a model that works
from the entered numbers: where each part stands, each overlap, clearance and contact, each aisle,
passage and countertop, and the distances that are reported. They're also turned to each wall, waived
and changed by hand, and some are given a smaller room, mended, saved and read back. Clashes are
compared with a point-by-point model of two parts. Reading a plan and the report's wording are only
tested, on examples.

The rules that the claims state are in src/rules/ or beside their checks, and the steps between them
are in src/proofs/.
