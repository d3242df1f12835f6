# Reviews

## 2027-01-09, of commit 4cfb37e
I read the code and its claims, and ran the built program on:
- Corners, plinths, hung and built-in appliances, waivers, and both examples in larger and smaller rooms.
- About 43,000 random plans, many with rows that were short or long. Each was mended, saved and mended
  again. None panicked, moved a doorway or a window, or gave another report once saved.
- Input that was cut short, doubled or misspelled, odd names and numbers, and a report piped back in.
  `--save` onto the input, a dangling link and a file size limit, and from six runs at once. All were fine.
- Kitchens of 24 to 48 cabinets, for time.

### Bugs, worst first
**1. A base cabinet on a plinth loses its aisle check beside a corner, and the plan is called sound.**

```json
{"room": {"width": 3000, "depth": 3000, "height": 2400}, "guidelines": {"aisle": 1000, "passage": 800},
 "rows": [
  {"name": "north", "at": {"wall": "north"}, "bottom": 100, "top": 870, "depth": 600,
   "countertop": {"thickness": 30, "overhang": 20}, "items": [
    {"type": "gap", "width": 600, "covered": true},
    {"type": "cabinet", "name": "pots", "width": 600, "fronts": [{"opens": {"type": "door", "hinge": "right"}}]},
    {"type": "gap", "width": 1800}]},
  {"name": "west", "at": {"wall": "west"}, "top": 870, "depth": 600,
   "countertop": {"thickness": 30, "overhang": 20}, "items": [
    {"type": "gap", "width": 1800}, {"type": "appliance", "name": "washer", "width": 600},
    {"type": "gap", "width": 600}]}],
 "fixtures": [{"name": "post", "x": 800, "y": 1300, "width": 200, "depth": 200}]}
```

- Right: awkward, with `aisle: pots faces post across 680 mm, but should have 1000 mm`. That's the answer
  without `"bottom": 100`. Nothing is under pots, so it needs its aisle (NOTES.md, rule 5).
- Got: `The plan is sound.`, and exit 0.

**2. The door of an appliance that hangs under its cabinet swings through that cabinet.**

```json
{"room": {"width": 3000, "depth": 3000, "height": 2400}, "guidelines": {"aisle": 1000, "passage": 800},
 "rows": [{"name": "upper", "at": {"wall": "north"}, "bottom": 1700, "top": 2200, "depth": 600, "items": [
  {"type": "gap", "width": 600},
  {"type": "cabinet", "name": "box", "width": 600, "built_in": [
   {"name": "microwave", "width": 500, "bottom": 1400, "top": 1700, "depth": 300, "fronts": [
    {"opens": {"type": "door", "hinge": "top"},
     "handle": {"width": 300, "projection": 40, "bottom": 1420, "top": 1440}}]}]},
  {"type": "gap", "width": 1800}]}]}
```

- Right: unbuildable, since the handle meets the cabinet's underside before the door is open (rule 2). The
  same microwave in a row of its own gets `blocked: microwave (door) hits box after 81°, but has to open 90°`.
- Got: `The plan is sound.`, and exit 0. So does a door with no handle that `needs` 120°. NOTES.md holds
  a front to the boards only if the two share some height, but that can't stand with rule 2.

**3. `--mend` takes minutes on a large but ordinary kitchen, and prints nothing meanwhile.**

```python
import json
def row(wall, name, z, **size):
    door = {"opens": {"type": "door", "hinge": "both", "angle": 110},
            "handle": {"width": 20, "projection": 35, "bottom": z, "top": z + 130, "inset": 30}}
    end = [{"type": "filler", "width": 50}]
    items = [{"type": "cabinet", "name": f"{wall} {name} {n}", "width": 600, "fronts": [door]} for n in range(8)]
    return {"name": f"{wall} {name}", "at": {"wall": wall}, "items": end + items + end, **size}
print(json.dumps({"room": {"width": 4900, "depth": 3000, "height": 2400},
    "guidelines": {"aisle": 1000, "passage": 800},
    "rows": [each for wall in ["north", "south"] for each in [row(wall, "base", 700, top=870, depth=600),
             row(wall, "upper", 1450, bottom=1400, top=2100, depth=350)]]}))
```

- Right: a mend in seconds. It's a galley of 32 cabinets with 110° hinges, whose fillers each cure a
  trouble between neighbors. With 90° hinges it's mended in 10 s.
- Got: the report takes 8 s. The mend makes 36 fillers, and took 127 s and 173 s in two runs. Much the same
  cabinets around four walls, with each row 12 mm too long, took 2.5 minutes for 32 and over 5 for 40, and
  I stopped it after 9 for 48. The last two shared the machine with other runs. README.md does say that each
  change takes as long as a report.

**4. A top on a wall cabinet that reaches the ceiling takes all the countertop from the sink below.**

```json
{"room": {"width": 3000, "depth": 3000, "height": 2400},
 "guidelines": {"aisle": 1000, "passage": 800, "countertop": [{"beside": "sink", "one_side": 600}]},
 "rows": [
  {"name": "base", "at": {"wall": "north"}, "top": 870, "depth": 600, "countertop": {"thickness": 30}, "items": [
    {"type": "cabinet", "name": "pots", "width": 1000},
    {"type": "cabinet", "name": "sink", "width": 1000, "work_area": "sink"},
    {"type": "cabinet", "name": "pans", "width": 1000}]},
  {"name": "upper", "at": {"wall": "north"}, "bottom": 1400, "top": 2370, "depth": 350,
   "countertop": {"thickness": 30}, "items": [
    {"type": "cabinet", "name": "cups", "width": 600}, {"type": "gap", "width": 2400}]}]}
```

- Right: sound, as it is with `"top": 2369`. The sink has a free meter on each side, and nothing stands on that.
- Got: awkward, with `countertop: sink (longer side) has 0 mm beside it, but should have 600 mm`.

### For the owner to decide
Each of these follows NOTES.md, and I saw each happen.
- **A tall unit at the end of a wall that's too short stops the mend.** The wall is 2388 mm. The base row
  is 900, 900 and a tall 600 fridge, and the upper row is 900, 900 and a 600 gap. `--mend` shortens the
  upper gap, has no advice for the base row, and ends unbuildable. Taking 12 mm from the second cabinet of
  each row makes it sound. Should rows on one wall be shortened together?
- **A short row gets no filler if the next wall's cabinet has the corner.** The north row is 900, 900 and
  a 600 gap on a 2412 mm wall, and the east row starts with a cabinet. There's no advice, though README.md
  says that such a row gets a filler. Where that corner is free, the filler goes there even if it then
  stands alone, as a 12 mm one does on the cottage's bare south wall in a room that's 12 mm wider.
- **A shortening can slide a cabinet over a window that's in another row.** An upper row of 900, a 1200 gap
  for the window and 900 is 12 mm too long. The gap is cut to 1188, and the plan is then called sound.
- **A clearance above a hung appliance isn't measured to its cabinet's underside.** The microwave of bug 2,
  with no door and 100 mm required above, is sound while it touches the cabinet. Does rule 4 allow that?
- **A `passage` waiver for the first doorway passes every passage.** One that's meant for a dresser that
  covers 10 mm of the doorway also passes a 200 mm squeeze past a peninsula, which isn't listed apart.
- **Anything with no fronts that reaches the countertop's surface is a hob.** A 595 mm oven that's entered
  so, from 200 to 900 mm high, is sound in a 564 mm opening.
- **Countertop counts as free however little room is over it,** even under a cabinet that's 1 mm above it.
