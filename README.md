# Kitchen Layout Check

This program checks a custom kitchen plan before you price it or cut any wood. You enter the room, the
cabinets and the appliances, with the makers' clearances and your own guidelines. It opens every door and
drawer at its own height, and checks those clearances, the walking space and the countertop beside each
work area. Where a reversed hinge, a filler strip, an air gap or a shorter row would help, it says so.
It's a library, with a small command.

## Checking a plan
A plan is a JSON file. This one is [examples/corner.json](examples/corner.json), in which a drawer and an
oven meet at a corner. Lengths are in millimeters.

```json
{
  "room": {"width": 2400, "depth": 2400, "height": 2400},
  "guidelines": {"aisle": 1000, "passage": 800, "open_together": "nothing"},
  "rows": [
    {"name": "north base", "at": {"wall": "north"}, "top": 870, "depth": 600, "items": [
      {"type": "cabinet", "name": "corner", "width": 600},
      {"type": "cabinet", "name": "pans", "width": 600,
       "fronts": [{"opens": {"type": "drawer", "travel": 500}, "bottom": 700}]},
      {"type": "gap", "width": 1200}
    ]},
    {"name": "west base", "at": {"wall": "west"}, "top": 870, "depth": 600, "items": [
      {"type": "gap", "width": 1200},
      {"type": "appliance", "name": "oven", "width": 600,
       "fronts": [{"opens": {"type": "door", "hinge": "bottom"}, "bottom": 270,
                   "handle": {"width": 560, "projection": 50, "bottom": 780, "top": 800}}]},
      {"type": "gap", "width": 600}
    ]}
  ]
}
```

Build the program once, and then give it the plan's file, or the plan itself on standard input.

    stet build
    tmp/main examples/corner.json

It prints this report:

```text
The plan is unbuildable.

Must be fixed:
- blocked: pans (drawer) hits oven (door handle) after 20 mm, but has to open 500 mm

Suggestions, each tried on its own:
- Put a 50 mm filler left of pans, and take that from the 1200 mm gap (item 3). The plan is then sound.
    cures blocked: pans (drawer) hits oven (door handle) after 20 mm, but has to open 500 mm
```

A plan is **unbuildable** if something must be fixed, and **awkward** if it only breaks a guideline. It's
**sound** if nothing was found, or the customer has waived all that was. Before you cut from a sound plan,
read the [known limits](#known-limits). Each line of a report begins with one of these rules:

| Rule | What was found | Can it be waived? |
|-|-|-|
| `length` | A row doesn't add up to its wall | No |
| `overlap` | Two things are in the same place, or an appliance doesn't fit its housing or runs into a drawer's box | No |
| `blocked` | A door or drawer can't open as far as it has to | No |
| `clearance` | An appliance lacks space that its maker requires | No |
| `knock` | A door opens far enough, but hits something before its hinge stops | Yes |
| `clash` | Two doors or drawers can't both be open | Yes |
| `aisle` | There's too little room to stand in front of something | Yes |
| `passage` | The way to something, or what's left of a doorway, is too narrow | Yes |
| `countertop` | There's too little free countertop beside a work area | Yes |

The command exits with 0 for a sound plan, 3 for an awkward one and 4 for an unbuildable one. It exits
with 2 if the plan can't be read or contradicts itself, or if `--save` is given without `--mend`. It exits
with 1 if the plan wasn't saved or the output was lost.

## Mending a plan
Each suggestion in a report is tried on its own. For one set of changes that work together, add `--mend`:

    tmp/main --mend examples/u_shape.json

That makes the best suggestion, judges the changed plan, and goes on until none is left. It prints
[the changes, the rows as mended and the mended plan's report](examples/u_shape_mended.txt), and exits
by that plan's verdict. With nothing to change, it prints the plain report alone. Each change takes
about as long as a plain report does. The plan may still be unbuildable, even where changes by hand
would cure it.

With `--mend`, `--save FILE` also writes the mended plan, for you to read, edit and check again. Each
narrowed cabinet has its `min_width` there. It never replaces a file, and prints no report if it can't save.

A row that's short by no more than the widest of `filler_widths` gets a filler that's cut to fit. One
that's too long by no more than that is shortened at one gap, filler or cabinet. Neither is done if it
makes a fault (something that must be fixed) new or worse.

A plan doesn't say which clearance belongs to a hinge. So an appliance's door is never reversed, built in
or not, if its largest left and largest right clearances differ. A side with none counts as 0.

## Known limits
**A plan can be called sound in these cases, so look for yourself.**
- The countertop stops at a cabinet that's any taller than its row, even by 1 mm, and the report doesn't
  say so.
- A built-in appliance may be taller or deeper than its housing, and the report doesn't say so.
- A cabinet is taken to have no board at an end that its appliance sticks out of or is level with, however
  little of the appliance is inside. So a narrow door may swing through that end, and no clearance is
  measured to it.
- The clearance above an appliance that hangs under its cabinet isn't measured to that cabinet's
  underside.
- Any built-in appliance that has no fronts and reaches the countertop's surface is taken for a hob, so an
  oven that's entered that way passes in an opening that's too narrow for it.
- A `passage` waiver for the first doorway passes every narrow passage in the room, unless it also names an
  `other` item.
- Wall cabinets over a countertop with no cabinets under it have no aisle check at all.
- Countertop counts as free however little room is over it, even under a cabinet that's 1 mm above it.
- Shortening a row can slide a cabinet over a window that's entered in another row.
- A suggestion or a mend may narrow the sink to gain countertop beside it, down to half its width unless
  you give it a `min_width`.
- A suggestion or a mend may leave a door uselessly narrow, such as 10 mm, if that door has no handle and
  no `width` of its own.

**The report can be wrong in these cases.**
- An overlap is given by its least dimension, so a 30 mm countertop is never said to run more than 30 mm
  into anything. A suggestion or a mend may then push it further in, and the plan stays unbuildable.
- A unit is said to have an aisle of 0 mm if the countertop that overhangs it belongs to another row.
- Something deeper that's just above or below a unit, such as a cabinet over a fridge or open shelves under
  a wall cabinet, can be taken for the far side of an aisle of 0 mm.
- If a row of wall cabinets has a `countertop` that touches the ceiling, a sink below it can be said to have
  no countertop beside it.

**You may have to wait, or make a change by hand, in these cases.**
- `--mend` can take minutes on a kitchen of 32 cabinets or more, and it prints nothing meanwhile.
- Rows on one wall aren't shortened together, so a tall unit at the end of a wall that's too short can stop
  the mend.
- A short row gets no filler if the next wall's cabinet has the corner. Where the corner is free, the filler
  goes there even if it then stands alone.
- The names `north wall`, `east wall`, `south wall`, `west wall`, `floor` and `ceiling` are taken, so a row
  or an item with one of them is refused with `another item has this name`.

## Writing a plan
Start from [examples/cottage.json](examples/cottage.json), a fuller plan whose report is
[examples/cottage.txt](examples/cottage.txt). Lengths are whole millimeters. Every
`bottom` and `top` is a height above the floor. Left and right are as you face the cabinets. `x` and
`y` are distances from the west and the north wall. Each name has to be different. Fields in
brackets may be left out.

| Part | Fields |
|-|-|
| plan | `room`, `guidelines`, `rows`, [`fixtures`], [`waivers`] |
| room | `width` (west to east), `depth`, `height` |
| guidelines | `aisle`, `passage`, [`headroom`: 2000], [`open_together`: `everything`, or `appliances` or `nothing`], [`countertop`: a list], [`filler_widths`: 10, 20, 30, 40, 50, 60, 80, 100, 150] |
| countertop guideline | `beside` (`sink`, `hob`, `oven`, `fridge` or `prep`), `one_side`, [`other_side`: 0], [`within`: 0, how far away the countertop may begin] |
| row | `name`, `at`, [`bottom`: 0], `top`, `depth`, [`countertop`: `thickness`, [`overhang`]], `items` from left to right |
| a row's `at` | `{"wall": "north"}`, or `{"island": {…}}` with its back left corner's `x` and `y`, `facing` and `length` |
| `"type": "cabinet"` | `name`, `width`, [`min_width`: half the width, rounded up. No suggestion leaves it narrower], [`bottom`, `top`, `depth`: the row's], [`fronts`], [`work_area`], [`built_in`: appliances], [`panel`: 18] |
| `"type": "appliance"` | `name`, `width`, [`bottom`, `top`, `depth`: the row's or the cabinet's], [`setback`: 0], [`covered`: true], [`fronts`], [`clearances`], [`work_area`] |
| `"type": "filler"` | `width` |
| `"type": "gap"` | `width`, [`covered`: false] |
| `"type": "doorway"` | `name`, `width`, `top`, [`fronts`] |
| `"type": "window"` | `name`, `width`, `bottom`, `top`, [`fronts`] |
| front | `opens`, [`left`, `width`, `bottom`, `top`: the whole face], [`handle`] |
| `opens`, `"type": "drawer"` | `travel`, [`box_top`: the front's top. It has to be above the front's bottom, and no higher than its top] |
| `opens`, `"type": "door"` | `hinge` (`left`, `right`, `both`, `top` or `bottom`), [`angle`: 90], [`needs`: 90, or `angle` if that's less], [`reversible`: true only for a cabinet] |
| handle | `width`, `projection`, `bottom`, `top`, [`inset`: centered. It's from a side-hung door's opening edge, and otherwise from the left] |
| clearance | `side` (`left`, `right`, `back`, `front`, `above` or `below`), `distance`, [`bottom`, `top`: the appliance's] |
| fixture | `name`, `x`, `y`, `width`, `depth`, [`bottom`: 0], [`top`: the ceiling] |
| waiver | `rule`, `item`, [`other`: a second item], `customer` |

Each row fills its whole wall, so in a corner one row has a gap where the other stands. `covered`
says whether the row's countertop runs over an item. An appliance that reaches the countertop's surface
is always taken to stand free, even with `"covered": true`. Any lower one has to fit under the
countertop, unless it has `"covered": false`.

If a maker requires a door to open past 90°, give that as its `needs`. For a built-in appliance, enter
the sizes of the body that goes into the opening, and not those of a front or a trim that overlaps the
cabinet. Its door and handle are put at `setback` plus `depth`, so give it the `setback` that brings
them to where they really are. A front that's behind the cabinet's face needs a `left` and a `width`
that fit between the sides.

Cupboard doors that hide all of an appliance's front are assumed to stand open at a right angle,
handles and all, while that front is opened, even if they could go further. The front can be blocked by
them or knock against them there, but never clashes with them. A door whose `needs` is under 90° counts
as shut.

A cabinet's drawer has a box, which is as wide as its front and rises from the front's bottom to
`box_top`. It reaches back from the face by its `travel`, but not past the cabinet's back. The shut box
counts only against that cabinet's built-in appliances, hobs included, and their clearances.

[NOTES.md](NOTES.md) says how each thing is measured.

## As a library
A plan is a plain value, whose types are in src/plan.stet. The library uses no files or other ports,
and is imported only within this project. `kitchen.judge` judges a plan, `advice.suggest` lists the
changes that would help, and `mending.mend` makes them.

```stet
import /src/mending { mend }
import /src/plan { Plan }

// The plan to cut from, if a mend makes it one that can be built.
fn buildable(plan: Plan) -> Plan? {
  mending = mend(plan)
  if mending.judgment.verdict == :unbuildable { none } else { mending.plan }
}
```

## What's proved, and what's tested
What's proved holds for every plan that gets a verdict. What's only tested has been tried on examples, and
most of it on thousands of made-up kitchens too. The [known limits](#known-limits) apply to both.

**These things are proved.** Some of them rest on the jobs that are only tested.
- Each wall, cabinet, appliance, door, drawer and handle is put where your numbers say.
- Whatever is waived, a plan is unbuildable if a row doesn't add up to its wall, two things overlap,
  something is in a maker's clearance, or a door or drawer is found to stop short.
- Whether a drawer meets something on its way out is found to the millimeter.
- No plan passes with an appliance, other than a hob, that's too wide for the opening that it's in. Nor
  does one pass with a drawer's box in its cabinet's own appliance, or in that one's clearance.
- Drawers and side-hung doors are never said to hit something at another height.
- The report lists each narrow aisle in front of a unit that needs one, each work area that's short of
  countertop, and each doorway that leaves too little room to stand in.
- A plan is sound only if all that's listed is waived, and a waiver excuses only the guideline that it names.
- A suggestion spoils no row that adds up, and takes no cabinet below its least width.
- A mend ends, keeps your waivers, and leaves no listed fault new or worse.

**Each suggestion is checked on every run,** by judging the plan with that change made. It's proved that one
is offered only if it cures something, and makes no listed fault new or worse.

**These jobs are only tested:**
- Finding where a door swings, and whether two doors or drawers get in each other's way.
- Deciding which parts may touch, such as a hob and its countertop, and which parts of a cabinet are in
  the way of its own appliance's doors, drawers and clearances.
- Deciding which units need an aisle, how wide and deep they are for that, and which wall or island is
  across it.
- Finding whether a person can walk through the room.
- Measuring how bad a fault is, finding what a new filler is in the way of, and choosing the best change.
- Keeping doorways and windows in place, and appliances' sizes and clearances as entered, through a change.
- Reading a plan, refusing a bad one, giving a good one its verdict or its mend, and saving it.
- Printing the report, with its millimeters and degrees.

More is proved than is listed here. A programmer can see it all with `stet prove --list-claims`. The rules
that the claims state are in src/rules/ or beside their checks, and the steps between them are in
src/proofs/. The tests compare made-up kitchens with a model that works straight from the entered numbers.
