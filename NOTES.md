# Notes

## Rules that must always hold
Each exception is among the known limits in README.md.

1. A plan is never passed unless its cabinets, fillers and gaps add up to each wall's length, to the
   millimeter.
2. A plan is never passed if a drawer or a door would hit something before it's open, such as the oven's
   handle, or an appliance's own cabinet. *Exception:* a narrow door may swing through the end of its
   cabinet that the appliance sticks out of, since that end has no board.
3. Things at separate heights never count as colliding. A door that drops or lifts is at every height
   that it passes through.
4. A plan is never passed if an appliance lacks a clearance that its maker requires, whatever the
   customer has waived. *Exception:* a clearance isn't measured to the end of its cabinet that the
   appliance sticks out of or is level with, or to the underside that it hangs from.
5. A plan is never passed with an appliance that doesn't fit, whatever is waived. That's one, other than
   a hob, that's too big for its housing's opening, or a covered one that ends within the countertop's
   thickness, or a built-in one that has a drawer's box of its cabinet in it or in its required
   clearance. *Exceptions:* it may be taller or deeper than its housing, and anything with no fronts
   that reaches the countertop's surface is taken for a hob.
6. A plan is sound only if every guideline is met, or was waived for an item that breaks it. So cabinets
   have to leave as much of a doorway as the passage, or all of a narrower one. A plinth never hides a
   narrow aisle, and a hob is never free countertop. A waiver for a post, a low beam or an island never
   passes another island or a wall that narrows the same aisle. *Exceptions:* a `passage` waiver for the
   first doorway passes every passage, and wall cabinets over a bare countertop have no aisle check.
7. A suggested hinge, filler, gap or shortening really helps. It cures something, and no trouble that it
   says it cures has just passed to a filler or its countertop.
8. No suggestion or mend makes a plan harder to build. No fault is new or worse than as entered, and
   every row that added up still does. *Exception:* an overlap is measured by its least dimension, so a
   change may push a countertop further into something once it's in by its own thickness.
9. Only a row that's too long is shortened, and it then adds up to its wall, to the millimeter.
10. No cabinet ends below the least width that it was entered with, however many changes take from it.
11. No suggestion or mend reverses a door of an appliance whose side clearances differ.
12. A mend always ends, and never adds, changes or drops a waiver.
13. The saved plan, checked afresh, gives exactly the report that ended the mend, and mending it again
    changes nothing.
14. `--save` never replaces a file, and leaves none half written.

## Other rules
- A room is a rectangle. A chimney breast or the missing corner of an L is a fixture, and a run that
  stands against one is entered like an island. Slanted walls and diagonal corner cabinets can't be
  entered.
- Whether a door or drawer is blocked is judged with everything else shut, but for the doors that
  hide it.
- Things that only touch don't collide. There's no built-in tolerance for a wall that's out of true.
- No length may be over a kilometer.
- A wall with no row is bare. A row that doesn't add up is still laid out from its left end, and
  checked.
- A door turns about the edge of its face, as a concealed hinge nearly does. If a thick door bulges
  past its side as it opens, as a fridge's may, enter that as a side clearance.
- A door's arc is followed a degree at a time, so a graze of under 0.04 mm for each meter of door may
  be missed. Angles are reported rounded down.
- Two fronts clash if their paths cross while each opens as far as it needs. With `appliances`,
  that's checked unless both belong to cabinets.
- Only the worst contact between a front, or a clearance, and any one item is reported.
- A clearance is measured straight out from one face, with everything shut. Other items' handles,
  countertops and fillers all count, and a filler is as deep and as high as its row.
- A built-in appliance is centered in its cabinet, and its fronts span the cabinet's width. Its
  clearances are measured to that cabinet's shut fronts, and to its sides, top and bottom. The
  cabinet's back is open.
- A built-in appliance that rises to the countertop's surface from below is let into it, and into any
  countertop that meets that one at the same height. Every other countertop counts against it. One
  that's let in and has no fronts is a hob, whatever its name or work area.
- A plan is refused if a built-in appliance is wholly in front of its cabinet, or is above or below
  it without touching it or its countertop.
- If a built-in appliance shares some height with its cabinet, its doors and drawers have to get past
  the cabinet's shut fronts, sides, top and bottom. A shut front is 1 mm thick, and lies over anything
  that's level with it. If it shares none, the cabinet's whole body is in their way, as any other's is,
  though it still doesn't count against the appliance's clearances.
- Each of an appliance's fronts, and each leaf of a pair, is hidden or not by itself. Only the doors
  that are in front of some of it, and further out, stand open for it. An open door is 1 mm thick, on
  the inside of its hinge. It's shut for the appliance's clearances and for every other front.
- Doors that are side by side hide a front however wide the gap between them. One above the other, they
  have to meet. A front may clash with a hiding door that counts as shut.
- An appliance's handle or body that comes even 1 mm through a shut cupboard door gives `blocked`, for
  that door.
- Where a built-in appliance's front stands out of its cabinet, all of that front is in the way, and
  not just the narrower body behind it.
- A built-in appliance that shares some height with its cabinet mustn't run into the sides, top or
  bottom, unless it's a hob. Only its deepest overlap with those and the drawers' boxes is reported.
- A drawer's box is measured against an appliance's body and clearances, and not against its handles
  or its fronts as they open. Only a cabinet's drawers have boxes, so a `box_top` on any other is held
  to its front's heights, and then has no effect.
- A countertop stops at doorways and windows.
- A doorway or a window is in the way only by its door or casement. A cabinet may cover a fixed
  window.
- An aisle is measured out from the countertop's edge, across the middle half of an item's fronts,
  to whatever is below the headroom and isn't a handle. Each fixture that narrows it is reported, and
  so is the nearest part of each island, and of each wall with all that's along it. A cabinet with no
  fronts, appliance or work area needs none. *Exceptions:* another row's countertop over a unit, or
  something deeper that's just above or below it, is taken to be across its aisle.
- A unit needs no aisle or passage if some of its own body, within the width of its fronts, is above a
  countertop or another unit's body. So it's still checked if it's only above a cabinet with no fronts,
  appliance, work area or countertop, or is above something only beside its own fronts. Neither a
  countertop nor a built-in appliance is part of a cabinet's body. Where two things run into each other,
  one is above the other only if its bottom is above the other's middle.
- A ceiling that's below the headroom is in every aisle and passage, so a low room needs a lower
  `headroom`.
- A passage is wide enough if a square of that size can slide from the first doorway (or the first
  unit, if there's no doorway) to every other doorway, and to within its own width of every unit.
  An `aisle` or a `passage` of 0 turns that check off.
- A doorway can be used only where that square stands against its wall, either wholly within the
  doorway's width or covering all of it. The walk starts from such a place, and has to reach one at
  each other doorway. Every `passage` finding names where the walk starts.
- Countertop at any height counts as beside a work area, even a top on the wall cabinets.
- Countertop is measured in a straight line through the middle of a work area. It runs into a corner
  but not around it, and ends at a sink, a hob or anything that stands on it and comes out past that
  line. An appliance that's let into it takes it up even when it's flush, with or without a work area.
  Beside a built-in appliance it's measured from the appliance's body, so `within` has to reach past a
  tall housing's side, or a wider hob above. A plan is refused if one of its work areas has no
  countertop guideline. *Exception:* whatever rests on a top on the wall cabinets, even the ceiling, takes
  up the countertop below.
- A waiver covers findings in which its item is either party. The report lists what was excused, and
  for whom, and each waiver that excuses nothing.
- Suggestions are made only for items that an unwaived finding names, one change at a time. A change
  may break a guideline only to cure something unbuildable, and then the report says so.
- For cures and causes, a unit's aisle to one wall, island or fixture is one finding, whichever part of
  that is nearest. It's cured only when it's gone, and caused only if it's new, is narrower or has lost
  its waiver. Suggestions are chosen and ranked by those cures and causes.
- No change is suggested if it gets a filler into a required clearance, into something else or where
  it blocks a door or drawer, whatever else is in the way there. A filler that was already in the
  way may stay or move, so long as that gets no worse.
- A filler whose countertop is in a fault is still suggested for whatever else it really cures, so long
  as the row's countertop is in that fault no worse than before.
- A trouble has passed to a filler or its countertop if that part is now in the way of the same door,
  drawer or clearance, or overlaps either party to an overlap, and wasn't as badly before. An aisle
  passes to any that's left in front of the same unit, on whichever side.
- A filler's width comes from the nearest gap or filler, or the nearest cabinet that can spare it.
  A cabinet keeps its least width and room for its fronts and handles. Appliances, their housings,
  doorways and windows keep all their width. Doorways and windows never move.
- A long row gets just one shortening, even on an island. It's listed where a short row's filler would be,
  ahead of the row's other suggestions. What's to the right of the item that's cut moves left, and a gap
  or a filler that's used up goes.
- A shortening is tried from the row's widest gap, then its widest filler, then its widest cabinet. Of two
  that are as wide, it's the one further right. The one that's offered cures the most faults, then was
  tried first, whatever guidelines it cures or breaks. No more are tried, even if none of the three helps.
- The search for the widest passes over all that's left of the row's last doorway or window, a gap or a
  filler that's narrower than the excess, a housing, and a cabinet that would lose its least width or
  the room for its fronts and handles.
- An air gap is tried beside an appliance that isn't built in and is named in a fault, on each side,
  left or right, for which a clearance is entered, even one of 0. It's listed after that appliance's
  fillers, left first, and only if it cures a fault. The countertop doesn't cover it.
- The widths tried for an air gap are the most that the side lacks, if any, and each wider filler width.
  Each is tried from the nearest gap or filler that can spare it on that side, then on the other, and
  then from the nearest cabinet likewise. The one that's offered cures the most faults, then is the
  narrowest, then has the fewest causes, then was tried first.
- A new gap or filler is an item of its own, even beside another.
- A `min_width` is at least 1, like any width.
- A mend first makes up short rows and shortens long ones, all in row order. Otherwise it makes the
  suggestion that cures the most faults, then has the most cures less causes, then is the narrowest (a
  hinge counts as 0), then is listed first.
- In `Rows as mended`, only a cabinet shows its old width.
- `Rows as mended` also lists a row in which a filler has become a gap of the same width, or the other
  way round.
- A saved plan spells out the defaults that are fixed, such as `"panel": 18`. What follows from
  something else, such as a cabinet's `top` from its row's, stays left out.
