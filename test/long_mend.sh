#!/bin/sh
# Mends a kitchen far beyond any real one with the built program, $PROGRAM, in an empty folder.
set -eu

# Each of 16 ranges is tight to a cabinet on both sides, and each cabinet can spare just two gaps.
python3 - > tight.json <<'PLAN'
import json

def row(wall):
    clearances = [{"side": side, "distance": 5} for side in ["left", "right"]]
    fronts = [{"opens": {"type": "drawer", "travel": 500}}]
    items = []
    for n in range(COUNT + 1):
        items.append({"type": "cabinet", "name": f"{wall} pans {n}", "width": 600, "min_width": 590,
                      "fronts": fronts})
        items.append({"type": "appliance", "name": f"{wall} range {n}", "width": 600, "top": 900,
                      "clearances": clearances})
    return {"name": wall, "at": {"wall": wall}, "top": 870, "depth": 600,
            "countertop": {"thickness": 30}, "items": items[:-1]}

COUNT = 8
print(json.dumps({"room": {"width": 600 * (2 * COUNT + 1), "depth": 3000, "height": 2400},
                  "guidelines": {"aisle": 1000, "passage": 800},
                  "rows": [row("north"), row("south")]}))
PLAN

"$PROGRAM" --mend --save mended.json tight.json > report
gaps=$(grep -c '^- Leave a 5 mm gap' report)
[ "$gaps" = 32 ] || { echo "expected 32 gaps, but got: $(cat report)"; exit 1; }
[ "$("$PROGRAM" --mend mended.json)" = 'The plan is sound.' ]

# Once the walls are plastered, each row's last cabinet has just enough left to give.
sed 's/"width": 10200/"width": 10195/' tight.json > plastered.json
"$PROGRAM" --mend --save shortened.json plastered.json > report
cuts=$(grep -c '^- Shorten .* by 5 mm, and take that from .* pans 8\.$' report)
[ "$cuts" = 2 ] || { echo "expected 2 shortenings, but got: $(cat report)"; exit 1; }
[ "$("$PROGRAM" --mend shortened.json)" = 'The plan is sound.' ]
