#!/bin/sh
# Tests the output and exit codes of the built program, $PROGRAM. It runs in an empty folder.
set -eu

# Runs a command, saves what it prints in the files out and err, and checks its exit code.
expect_exit() {
  expected_code=$1
  shift
  code=0
  "$@" > out 2> err || code=$?
  if [ "$code" != "$expected_code" ]; then
    echo "$*: expected exit code $expected_code, but got $code: $(cat err)"
    exit 1
  fi
}

expect_text() {
  grep -qF -- "$2" "$1" || { echo "expected '$2' in $1, but got: $(cat "$1")"; exit 1; }
}

expect_exit 2 "$PROGRAM" missing
expect_text err 'no such file or folder'

expect_exit 0 "$PROGRAM" --help
expect_text out usage

# --save takes no name that's in use, even by a dead link or a device, and leaves nothing behind.
mkdir saving saving/folder
ln -s nowhere saving/link
echo '{"room": {"width": 900, "depth": 900, "height": 2400},
       "guidelines": {"aisle": 0, "passage": 0}, "rows": []}' > bare.json
for name in saving/folder saving/link saving/missing/new.json bare.json/new.json /dev/null; do
  expect_exit 1 "$PROGRAM" --mend --save "$name" bare.json
  expect_text err "$name"
  [ ! -s out ] || { echo "a report was printed, though $name wasn't saved"; exit 1; }
done

expect_exit 0 "$PROGRAM" --mend --save saving/new.json bare.json
expect_exit 0 "$PROGRAM" saving/new.json
[ "$(ls -A saving | xargs)" = 'folder link new.json' ] || { ls -A saving; exit 1; }

# A kitchen far beyond any real one: 96 cabinets, whose every door knocks its neighbor's knob.
python3 - > large.json <<'PLAN'
import json

def row(wall, level, bottom, top, depth):
    knob = {"width": 20, "projection": 30, "bottom": top - 90, "top": top - 70, "inset": 30}
    front = {"opens": {"type": "door", "hinge": "left", "angle": 180}, "handle": knob}
    cabinets = [{"type": "cabinet", "name": f"{wall} {level} {n}", "width": 600, "fronts": [front]}
                for n in range(COUNT)]
    return {"name": f"{wall} {level}", "at": {"wall": wall}, "bottom": bottom, "top": top,
            "depth": depth, "items": cabinets + [{"type": "gap", "width": 600}]}

COUNT = 12
side = 600 * (COUNT + 1)
rows = [row(wall, *level) for wall in ["north", "east", "south", "west"]
        for level in [("base", 0, 870, 600), ("upper", 1400, 2100, 350)]]
print(json.dumps({"room": {"width": side, "depth": side, "height": 2400},
                  "guidelines": {"aisle": 1000, "passage": 800}, "rows": rows}))
PLAN
expect_exit 4 "$PROGRAM" large.json
expect_text out 'Hinge front 1 of north base 0 on the right'
