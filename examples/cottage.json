{
  "room": {"width": 3600, "depth": 3000, "height": 2400},
  "guidelines": {
    "aisle": 1000,
    "passage": 800,
    "open_together": "appliances",
    "countertop": [
      {"beside": "sink", "one_side": 600, "other_side": 450},
      {"beside": "hob", "one_side": 400, "other_side": 300},
      {"beside": "fridge", "one_side": 400, "within": 100}
    ]
  },
  "rows": [
    {
      "name": "north base", "at": {"wall": "north"}, "top": 870, "depth": 600,
      "countertop": {"thickness": 30, "overhang": 20},
      "items": [
        {"type": "gap", "width": 600, "covered": true},
        {"type": "cabinet", "name": "pan drawers", "width": 600, "fronts": [
          {"opens": {"type": "drawer", "travel": 500}, "bottom": 100, "top": 500},
          {"opens": {"type": "drawer", "travel": 500}, "bottom": 500}
        ]},
        {"type": "cabinet", "name": "sink", "width": 800, "work_area": "sink", "fronts": [
          {"opens": {"type": "door", "hinge": "both"}, "bottom": 100,
           "handle": {"width": 20, "projection": 30, "bottom": 760, "top": 780, "inset": 30}}
        ]},
        {"type": "cabinet", "name": "crockery", "width": 900, "fronts": [
          {"opens": {"type": "door", "hinge": "both"}, "bottom": 100}
        ]},
        {"type": "gap", "width": 50},
        {"type": "appliance", "name": "fridge", "width": 600, "top": 1800, "setback": 50,
         "work_area": "fridge",
         "fronts": [{"opens": {"type": "door", "hinge": "left", "angle": 90}}],
         "clearances": [
           {"side": "left", "distance": 50},
           {"side": "right", "distance": 50},
           {"side": "back", "distance": 50},
           {"side": "above", "distance": 100}
         ]},
        {"type": "gap", "width": 50}
      ]
    },
    {
      "name": "west base", "at": {"wall": "west"}, "top": 870, "depth": 600,
      "countertop": {"thickness": 30, "overhang": 20},
      "items": [
        {"type": "gap", "width": 1500},
        {"type": "cabinet", "name": "trays", "width": 300, "fronts": [
          {"opens": {"type": "door", "hinge": "left"}, "bottom": 100}
        ]},
        {"type": "cabinet", "name": "oven housing", "width": 600, "built_in": [
          {"name": "oven", "width": 560, "bottom": 250, "top": 845,
           "fronts": [{"opens": {"type": "door", "hinge": "bottom"},
                       "handle": {"width": 520, "projection": 45, "bottom": 760, "top": 780}}],
           "clearances": [{"side": "above", "distance": 5}]},
          {"name": "hob", "width": 580, "bottom": 855, "top": 905, "depth": 510, "setback": 50,
           "work_area": "hob",
           "clearances": [{"side": "above", "distance": 650}]}
        ]},
        {"type": "gap", "width": 600}
      ]
    },
    {
      "name": "north upper", "at": {"wall": "north"}, "bottom": 1400, "top": 2100, "depth": 350,
      "items": [
        {"type": "cabinet", "name": "cups", "width": 500, "fronts": [
          {"opens": {"type": "door", "hinge": "left"},
           "handle": {"width": 20, "projection": 30, "bottom": 1450, "top": 1470, "inset": 30}}
        ]},
        {"type": "gap", "width": 700},
        {"type": "window", "name": "window", "width": 800, "bottom": 1100, "top": 2000},
        {"type": "gap", "width": 1600}
      ]
    },
    {
      "name": "south side", "at": {"wall": "south"}, "top": 2400, "depth": 600,
      "items": [
        {"type": "gap", "width": 400},
        {"type": "doorway", "name": "hall door", "width": 800, "top": 2000,
         "fronts": [{"opens": {"type": "door", "hinge": "left"}}]},
        {"type": "gap", "width": 2400}
      ]
    }
  ],
  "fixtures": [
    {"name": "radiator", "x": 3500, "y": 1500, "width": 100, "depth": 600, "bottom": 150, "top": 750}
  ],
  "waivers": [
    {"rule": "clash", "item": "oven", "other": "pan drawers", "customer": "Mrs Hall"}
  ]
}
