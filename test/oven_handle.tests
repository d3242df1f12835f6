// The harm that the program is for, on corners that are drawn within millimeters of it.
import /src/kitchen { judge }
import /src/plan {
  Appliance, Cabinet, Door, Drawer, Filler, Front, Gap, Guidelines, Handle, Item, Plan, Room, Row,
}
import ./dice { Dice }

// The model works straight from the numbers that the carpenter enters.
test "a drawer hits the oven's handle just when it's near enough, high enough and long enough" {
  var dice = Dice(7), hits = 0
  for _ in 0..3000 {
    (filler, projection) = (dice.between(40, 46), dice.between(40, 46))
    (bottom, top) = (dice.between(696, 704), dice.between(705, 712))
    handle_bottom = dice.between(688, 716)
    (travel, inset) = (dice.between(95, 105), dice.between(95, 105))
    front = Front { opens: :drawer(Drawer { travel }), bottom, top }
    handle = Handle { width: 400, projection, bottom: handle_bottom, top: handle_bottom + 5, inset }
    oven = Appliance {
      name: "oven",
      width: 600,
      fronts: [Front { opens: :door(Door { hinge: :bottom }), bottom: 270, handle }],
    }

    north: List<Item> = [
      :gap(Gap { width: 600 }),
      :filler(Filler { width: filler }),
      :cabinet(Cabinet { name: "pans", width: 1400 - filler, fronts: [front] }),
    ]
    west: List<Item> = [:gap(Gap { width: 800 }), :appliance(oven), :gap(Gap { width: 600 })]
    judgment = judge(Plan {
      room: Room { width: 2000, depth: 2000, height: 2400 },
      guidelines: Guidelines { aisle: 0, passage: 0, open_together: :nothing },
      rows: [
        Row { name: "north", at: :wall(:north), top: 870, depth: 600, items: north },
        Row { name: "west", at: :wall(:west), top: 870, depth: 600, items: west },
      ],
    })

    same_height = handle_bottom < top and bottom < handle_bottom + 5
    hits_it = filler < projection and same_height and travel > 600 - 400 - inset
    expect judgment.verdict == if hits_it { :unbuildable } else { :sound }
    if hits_it { hits += 1 }
  }

  expect hits >= 100
}
