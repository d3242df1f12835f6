# Reviews
Since these were written, bugs 1, 2 and 5 have been fixed. So have the second review's first two gaps: an
appliance that's too tall to go under the countertop, and a reversed hinge's clearance. The owner has
decided that a hung appliance's clearances stay as they're measured. The rest are still open.

## 2027-01-09, of commit 4cfb37e
I read the code and its claims, and ran the built program on:
- Corners, plinths, hung and built-in appliances, waivers, and both examples in larger and smaller rooms.
- About 43,000 random plans, many with rows that were short or long. Each was mended, saved and mended
  again. None panicked, moved a doorway or a window, or gave another report once saved.
- Input that was cut short, doubled or misspelled, odd names and numbers, and a report piped back in.
  `--save` onto the input, a dangling link and a file size limit, and from six runs at once. All were fine.
- Kitchens of 24 to 48 cabinets, for time.

### Bugs, worst first
**1. A base cabinet on a plinth loses its aisle check beside a corner, and the plan is called sound.**

```json
{"room": {"width": 3000, "depth": 3000, "height": 2400}, "guidelines": {"aisle": 1000, "passage": 800},
 "rows": [
  {"name": "north", "at": {"wall": "north"}, "bottom": 100, "top": 870, "depth": 600,
   "countertop": {"thickness": 30, "overhang": 20}, "items": [
    {"type": "gap", "width": 600, "covered": true},
    {"type": "cabinet", "name": "pots", "width": 600, "fronts": [{"opens": {"type": "door", "hinge": "right"}}]},
    {"type": "gap", "width": 1800}]},
  {"name": "west", "at": {"wall": "west"}, "top": 870, "depth": 600,
   "countertop": {"thickness": 30, "overhang": 20}, "items": [
    {"type": "gap", "width": 1800}, {"type": "appliance", "name": "washer", "width": 600},
    {"type": "gap", "width": 600}]}],
 "fixtures": [{"name": "post", "x": 800, "y": 1300, "width": 200, "depth": 200}]}
```

- Right: awkward, with `aisle: pots faces post across 680 mm, but should have 1000 mm`. That's the answer
  without `"bottom": 100`. Nothing is under pots, so it needs its aisle (NOTES.md, rule 5).
- Got: `The plan is sound.`, and exit 0.

**2. The door of an appliance that hangs under its cabinet swings through that cabinet.**

```json
{"room": {"width": 3000, "depth": 3000, "height": 2400}, "guidelines": {"aisle": 1000, "passage": 800},
 "rows": [{"name": "upper", "at": {"wall": "north"}, "bottom": 1700, "top": 2200, "depth": 600, "items": [
  {"type": "gap", "width": 600},
  {"type": "cabinet", "name": "box", "width": 600, "built_in": [
   {"name": "microwave", "width": 500, "bottom": 1400, "top": 1700, "depth": 300, "fronts": [
    {"opens": {"type": "door", "hinge": "top"},
     "handle": {"width": 300, "projection": 40, "bottom": 1420, "top": 1440}}]}]},
  {"type": "gap", "width": 1800}]}]}
```

- Right: unbuildable, since the handle meets the cabinet's underside before the door is open (rule 2). The
  same microwave in a row of its own gets `blocked: microwave (door) hits box after 81°, but has to open 90°`.
- Got: `The plan is sound.`, and exit 0. So does a door with no handle that `needs` 120°. NOTES.md holds
  a front to the boards only if the two share some height, but that can't stand with rule 2.

**3. `--mend` takes minutes on a large but ordinary kitchen, and prints nothing meanwhile.**

```python
import json
def row(wall, name, z, **size):
    door = {"opens": {"type": "door", "hinge": "both", "angle": 110},
            "handle": {"width": 20, "projection": 35, "bottom": z, "top": z + 130, "inset": 30}}
    end = [{"type": "filler", "width": 50}]
    items = [{"type": "cabinet", "name": f"{wall} {name} {n}", "width": 600, "fronts": [door]} for n in range(8)]
    return {"name": f"{wall} {name}", "at": {"wall": wall}, "items": end + items + end, **size}
print(json.dumps({"room": {"width": 4900, "depth": 3000, "height": 2400},
    "guidelines": {"aisle": 1000, "passage": 800},
    "rows": [each for wall in ["north", "south"] for each in [row(wall, "base", 700, top=870, depth=600),
             row(wall, "upper", 1450, bottom=1400, top=2100, depth=350)]]}))
```

- Right: a mend in seconds. It's a galley of 32 cabinets with 110° hinges, whose fillers each cure a
  trouble between neighbors. With 90° hinges it's mended in 10 s.
- Got: the report takes 8 s. The mend makes 36 fillers, and took 127 s and 173 s in two runs. Much the same
  cabinets around four walls, with each row 12 mm too long, took 2.5 minutes for 32 and over 5 for 40, and
  I stopped it after 9 for 48. The last two shared the machine with other runs. README.md does say that each
  change takes as long as a report.

**4. A top on a wall cabinet that reaches the ceiling takes all the countertop from the sink below.**

```json
{"room": {"width": 3000, "depth": 3000, "height": 2400},
 "guidelines": {"aisle": 1000, "passage": 800, "countertop": [{"beside": "sink", "one_side": 600}]},
 "rows": [
  {"name": "base", "at": {"wall": "north"}, "top": 870, "depth": 600, "countertop": {"thickness": 30}, "items": [
    {"type": "cabinet", "name": "pots", "width": 1000},
    {"type": "cabinet", "name": "sink", "width": 1000, "work_area": "sink"},
    {"type": "cabinet", "name": "pans", "width": 1000}]},
  {"name": "upper", "at": {"wall": "north"}, "bottom": 1400, "top": 2370, "depth": 350,
   "countertop": {"thickness": 30}, "items": [
    {"type": "cabinet", "name": "cups", "width": 600}, {"type": "gap", "width": 2400}]}]}
```

- Right: sound, as it is with `"top": 2369`. The sink has a free meter on each side, and nothing stands on that.
- Got: awkward, with `countertop: sink (longer side) has 0 mm beside it, but should have 600 mm`.

### For the owner to decide
Each of these follows NOTES.md, and I saw each happen.
- **A tall unit at the end of a wall that's too short stops the mend.** The wall is 2388 mm. The base row
  is 900, 900 and a tall 600 fridge, and the upper row is 900, 900 and a 600 gap. `--mend` shortens the
  upper gap, has no advice for the base row, and ends unbuildable. Taking 12 mm from the second cabinet of
  each row makes it sound. Should rows on one wall be shortened together?
- **A short row gets no filler if the next wall's cabinet has the corner.** The north row is 900, 900 and
  a 600 gap on a 2412 mm wall, and the east row starts with a cabinet. There's no advice, though README.md
  says that such a row gets a filler. Where that corner is free, the filler goes there even if it then
  stands alone, as a 12 mm one does on the cottage's bare south wall in a room that's 12 mm wider.
- **A shortening can slide a cabinet over a window that's in another row.** An upper row of 900, a 1200 gap
  for the window and 900 is 12 mm too long. The gap is cut to 1188, and the plan is then called sound.
- **A clearance above a hung appliance isn't measured to its cabinet's underside.** The microwave of bug 2,
  with no door and 100 mm required above, is sound while it touches the cabinet. Does rule 4 allow that?
- **A `passage` waiver for the first doorway passes every passage.** One that's meant for a dresser that
  covers 10 mm of the doorway also passes a 200 mm squeeze past a peninsula, which isn't listed apart.
- **Anything with no fronts that reaches the countertop's surface is a hob.** A 595 mm oven that's entered
  so, from 200 to 900 mm high, is sound in a 564 mm opening.
- **Countertop counts as free however little room is over it,** even under a cabinet that's 1 mm above it.

## 2027-01-09, second review, of commit daf508b
The code is the same as in the review above, whose findings I don't repeat. I read it, and ran the built
program on:
- Countertops: what ends one, what's under one, and rows that are above or below one another.
- What a hinge, a filler or a shortening does that the judgment doesn't see, and the overlaps that are printed.
- 4,000 random doors with handles, with each hinge and facing and angles up to 180°, against a model of my
  own. All the contacts and angles agreed.
- 5,000 random kitchens, each also mirrored and with its rows shuffled. The verdicts and troubles were the same.
- A byte order mark, UTF-16, repeated keys, fractions, deep nesting, a named pipe, a link, a full disk for the
  report, and odd names for `--save`. Also kilometer sizes, 300 fixtures, and both examples with 150 filler
  widths (6 s at most). All were fine.

### Bugs, worst first
**5. A flush hob counts as free countertop, and the plan is called sound.**

```json
{"room": {"width": 3000, "depth": 3000, "height": 2400},
 "guidelines": {"aisle": 1000, "passage": 800, "countertop": [{"beside": "sink", "one_side": 600}]},
 "rows": [{"name": "base", "at": {"wall": "north"}, "top": 870, "depth": 600,
  "countertop": {"thickness": 30, "overhang": 20}, "items": [
   {"type": "cabinet", "name": "sink", "width": 800, "work_area": "sink"},
   {"type": "cabinet", "name": "pots", "width": 600, "built_in": [
    {"name": "hob", "width": 580, "bottom": 855, "top": 900, "depth": 510, "setback": 50}]},
   {"type": "gap", "width": 1600}]}]}
```

- Right: awkward, with `countertop: sink (longer side) has 10 mm beside it, but should have 600 mm`. That's the
  answer with `"top": 901`. NOTES.md says that countertop ends at a hob, and that this is a hob "whatever its
  name or work area". Giving it a `work_area` is refused unless he also has a guideline for hobs.
- Got: `The plan is sound.`, and exit 0.

**6. A mend pushes a countertop twice as far into a fixture, and the overlap that's printed is too small.**

```json
{"room": {"width": 3000, "depth": 3000, "height": 2400}, "guidelines": {"aisle": 1000, "passage": 800},
 "rows": [{"name": "base", "at": {"wall": "north"}, "top": 870, "depth": 600,
  "countertop": {"thickness": 30, "overhang": 20}, "items": [
   {"type": "cabinet", "name": "pots", "width": 600, "fronts": [
    {"opens": {"type": "door", "hinge": "left", "reversible": false},
     "handle": {"width": 20, "projection": 40, "bottom": 700, "top": 800, "inset": 30}}]},
   {"type": "gap", "width": 2400}]}],
 "fixtures": [{"name": "sill", "x": 560, "y": 0, "width": 900, "depth": 200, "bottom": 870, "top": 1000}]}
```

- Right: the countertop's end is 40 mm into the sill, and no change takes it further (rules 6 and 11). With
  `"x": 580`, where it's 20 mm in, `--mend` rightly takes the filler from pots, so that nothing moves.
- Got: `--mend` puts a 40 mm filler left of pots and takes that from the gap, so the countertop ends 80 mm
  into the sill. Before and after, it says `overlap: base (countertop) runs 30 mm into sill`, which is the
  countertop's thickness. The plan stays unbuildable.
- A long row shows the same number. If it's 140 mm too long, the report says that the last unit
  `runs 140 mm into east wall`, and that the countertop over it `runs 30 mm` into that wall.

**7. A unit has an aisle of 0 mm if the countertop over it belongs to another row.**

```json
{"room": {"width": 3000, "depth": 3000, "height": 2400}, "guidelines": {"aisle": 1000, "passage": 800},
 "rows": [
  {"name": "base", "at": {"wall": "north"}, "top": 870, "depth": 600,
   "countertop": {"thickness": 30, "overhang": 20}, "items": [
    {"type": "cabinet", "name": "pots", "width": 1200}, {"type": "gap", "width": 600, "covered": true},
    {"type": "cabinet", "name": "pans", "width": 1200}]},
  {"name": "machines", "at": {"wall": "north"}, "top": 850, "depth": 600, "items": [
    {"type": "gap", "width": 1200}, {"type": "appliance", "name": "washer", "width": 600},
    {"type": "gap", "width": 1200}]}]}
```

- Right: sound, as the same kitchen is with the washer in `base`. An aisle is measured out from the
  countertop's edge (NOTES.md), and there are 2380 mm of bare floor beyond that.
- Got: awkward, with `aisle: washer faces base (countertop) across 0 mm, but should have 1000 mm`.

### For the owner to decide
I saw each of these happen, and each may be deliberate. The first two could cost a job.
- **An appliance that's too tall to go under the countertop is sound.** A dishwasher with `"covered": true`
  and 5 mm required above it is in a row whose top is 870. It's unbuildable at a `top` of 868 or 870, but sound
  at 871 or 880. The countertop is left out over it, and the report doesn't say so. Should a `covered` that's
  spelled out be held to?
- **A reversed hinge leaves the hinge's clearance on the old side.** NOTES.md says to enter a fridge door's
  bulge as a side clearance. A reversible fridge has 30 mm required on its hinge side, by the west wall, and a
  larder tight against its other side. `--mend` hangs the door by the larder, and calls that sound. With the
  clearance moved across too, it's unbuildable.
- **An appliance that's taller or deeper than its housing is sound.** In a housing whose top is 2000, a fridge
  that needs 50 mm above it is unbuildable at 1980 or 1990, but sound at 2000 or 2010. An oven that's 650 deep
  is sound in a 600 housing. An earlier ticket asked for no board at such an end, but the report could say so.
- **A mend may narrow the sink to gain countertop beside it.** With 450 mm wanted and 300 there, it says `Put a
  150 mm filler right of sink, and take that from sink`. That leaves 650 of 800 for the bowl, and is called
  sound. Unless he gives a `min_width`, it may go down to half.
- **A mend may leave a door 10 mm wide.** A 1000 mm corner cabinet has a door with no handle from `"left": 850`,
  in a row that's 140 mm too long. All of that comes off the door, and the plan is called sound.
- **Wall cabinets over a bare countertop have no aisle check at all.** Over a covered gap, they're sound with a
  table along the whole wall, 280 mm from the countertop's edge.
- **What's just above or below a unit can be taken for the far side of its aisle.** In an empty room, a fridge
  that's 580 deep, under a 600 mm cabinet at 1900, gets `aisle: fridge faces bridge across 0 mm`. A wall
  cabinet over deeper open shelves with no countertop gets 0 mm too, though it's sound once they have a door.
- **A row can't be named `north wall`,** though that's a natural name for one. It's refused with `another item
  has this name`, and README.md doesn't say that the names of the walls, the floor and the ceiling are taken.
