The plan is unbuildable.

Must be fixed:
- blocked: pan drawers (drawer 2) hits oven (door handle) after 40 mm, but has to open 500 mm
- blocked: cups (door) hits west wall after 86°, but has to open 90°

Waived:
- clash: pan drawers (drawer 1) and oven (door) can't both be open (waived by Mrs Hall)
- clash: pan drawers (drawer 2) and oven (door) can't both be open (waived by Mrs Hall)

Suggestions, each tried on its own:
- Put a 50 mm filler left of pan drawers, and take that from pan drawers. The plan is still unbuildable.
    cures blocked: pan drawers (drawer 2) hits oven (door handle) after 40 mm, but has to open 500 mm
- Hinge front 1 of cups on the right. The plan is still unbuildable.
    cures blocked: cups (door) hits west wall after 86°, but has to open 90°
- Put a 30 mm filler left of cups, and take that from the 700 mm gap (item 2). The plan is still unbuildable.
    cures blocked: cups (door) hits west wall after 86°, but has to open 90°
