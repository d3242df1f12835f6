# Notes

## Open questions
- **Are rooms square?** The spec doesn't say what shape a room has. Here it's a rectangle with right
  angles. A chimney breast or the missing corner of an L is a fixture, and a run that stands
  against one is entered like an island. Slanted walls and diagonal corner cabinets can't be entered.
- **Which collisions make a plan unbuildable?** Here, a door or drawer that can't open as far as it
  has to while everything else is shut. Two that only meet when both are open, or a door that
  touches something later in its swing, break a guideline, so a customer can waive them.
- **Is a plan sound once its last guideline is waived?** Here it is, and the report still lists what
  was excused, and for whom.

## Rules that must always hold
1. A plan is never passed unless its cabinets, fillers and gaps add up to each wall's length, to the
   millimeter.
2. A plan is never passed if a drawer or a door would hit something, such as the oven's handle,
   before it's open.
3. Things at separate heights never count as colliding.
4. A plan is never passed if an appliance lacks a clearance that its maker requires, whatever the
   customer has waived.
5. A plan is sound only if every guideline is met, or was waived for that very item.
6. A suggested hinge or filler really helps. It cures something, never makes the plan harder to
   build, and never spoils a row that adds up.
