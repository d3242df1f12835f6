The plan was unbuildable.

Changes, in order:
- Put a 150 mm filler left of crockery, and take that from crockery.
    cures knock: crockery (left door) hits dishwasher after 92°, but can swing 110°
    cures blocked: crockery (left door) hits dishwasher (door handle) after 87°, but has to open 90°
- Put a 40 mm filler right of pans, and take that from pans.
    cures clash: pans (drawer 2) and sink (left door) can't both be open
    cures clash: pans (drawer 3) and sink (left door) can't both be open
- Hinge front 1 of plates on the right.
    cures clash: cups (door) and plates (door) can't both be open
- Put a 40 mm filler right of sink, and take that from sink.
    cures clash: sink (right door) and dishwasher (door) can't both be open

Rows as mended:
- north base: gap 600, filler 50, pans 560 (was 600), filler 40, sink 860 (was 900), filler 40, dishwasher 600, filler 50, gap 600
- east base: gap 600, filler 50, filler 150, crockery 750 (was 900), gap 20, fridge 600, gap 1030

The plan is awkward.

Against the guidelines:
- clash: pans (drawer 1) and spices (drawer 1) can't both be open
- clash: pans (drawer 2) and spices (drawer 2) can't both be open
- clash: pans (drawer 3) and spices (drawer 3) can't both be open
- clash: dishwasher (door) and crockery (left door) can't both be open
