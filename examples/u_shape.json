{
  "room": {"width": 3400, "depth": 3200, "height": 2400},
  "guidelines": {
    "aisle": 1000, "passage": 800,
    "countertop": [
      {"beside": "sink", "one_side": 600, "other_side": 450},
      {"beside": "hob", "one_side": 400, "other_side": 300},
      {"beside": "fridge", "one_side": 400, "within": 100}
    ]
  },
  "rows": [
    {
      "name": "north base", "at": {"wall": "north"}, "top": 870, "depth": 600,
      "countertop": {"thickness": 30, "overhang": 20},
      "items": [
        {"type": "gap", "width": 600, "covered": true},
        {"type": "filler", "width": 50},
        {
          "type": "cabinet", "name": "pans", "width": 600,
          "fronts": [
            {
              "opens": {"type": "drawer", "travel": 500}, "bottom": 100, "top": 400,
              "handle": {"width": 128, "projection": 32, "bottom": 340, "top": 352}
            },
            {
              "opens": {"type": "drawer", "travel": 500}, "bottom": 403, "top": 700,
              "handle": {"width": 128, "projection": 32, "bottom": 640, "top": 652}
            },
            {
              "opens": {"type": "drawer", "travel": 500}, "bottom": 703, "top": 867,
              "handle": {"width": 128, "projection": 32, "bottom": 807, "top": 819}
            }
          ]
        },
        {
          "type": "cabinet", "name": "sink", "width": 900,
          "fronts": [
            {
              "opens": {"type": "door", "hinge": "both", "angle": 110}, "bottom": 100,
              "handle": {"width": 12, "projection": 32, "bottom": 680, "top": 840, "inset": 40}
            }
          ],
          "work_area": "sink"
        },
        {
          "type": "appliance", "name": "dishwasher", "width": 600, "top": 865,
          "fronts": [
            {
              "opens": {"type": "door", "hinge": "bottom"}, "bottom": 150,
              "handle": {"width": 400, "projection": 35, "bottom": 790, "top": 805}
            }
          ]
        },
        {"type": "filler", "width": 50},
        {"type": "gap", "width": 600, "covered": true}
      ]
    },
    {
      "name": "west base", "at": {"wall": "west"}, "top": 870, "depth": 600,
      "countertop": {"thickness": 30, "overhang": 20},
      "items": [
        {"type": "gap", "width": 950, "covered": false},
        {
          "type": "cabinet", "name": "trays", "width": 500,
          "fronts": [
            {
              "opens": {"type": "door", "hinge": "left", "angle": 110}, "bottom": 100,
              "handle": {"width": 12, "projection": 32, "bottom": 680, "top": 840, "inset": 40}
            }
          ]
        },
        {
          "type": "cabinet", "name": "housing", "width": 600, "fronts": [],
          "built_in": [
            {
              "name": "oven", "width": 560, "bottom": 250, "top": 845,
              "fronts": [
                {
                  "opens": {"type": "door", "hinge": "bottom"}, "bottom": 250,
                  "handle": {"width": 520, "projection": 45, "bottom": 760, "top": 780}
                }
              ]
            },
            {
              "name": "hob", "width": 580, "bottom": 855, "top": 905, "depth": 510, "setback": 50,
              "work_area": "hob", "clearances": [{"side": "above", "distance": 650}]
            }
          ]
        },
        {
          "type": "cabinet", "name": "spices", "width": 500,
          "fronts": [
            {
              "opens": {"type": "drawer", "travel": 500}, "bottom": 100, "top": 400,
              "handle": {"width": 128, "projection": 32, "bottom": 340, "top": 352}
            },
            {
              "opens": {"type": "drawer", "travel": 500}, "bottom": 403, "top": 700,
              "handle": {"width": 128, "projection": 32, "bottom": 640, "top": 652}
            },
            {
              "opens": {"type": "drawer", "travel": 500}, "bottom": 703, "top": 867,
              "handle": {"width": 128, "projection": 32, "bottom": 807, "top": 819}
            }
          ]
        },
        {"type": "filler", "width": 50},
        {"type": "gap", "width": 600, "covered": false}
      ]
    },
    {
      "name": "east base", "at": {"wall": "east"}, "top": 870, "depth": 600,
      "countertop": {"thickness": 30, "overhang": 20},
      "items": [
        {"type": "gap", "width": 600, "covered": false},
        {"type": "filler", "width": 50},
        {
          "type": "cabinet", "name": "crockery", "width": 900,
          "fronts": [
            {
              "opens": {"type": "door", "hinge": "both", "angle": 110}, "bottom": 100,
              "handle": {"width": 12, "projection": 32, "bottom": 680, "top": 840, "inset": 40}
            }
          ]
        },
        {"type": "gap", "width": 20, "covered": false},
        {
          "type": "appliance", "name": "fridge", "width": 600, "top": 1850, "setback": 50,
          "work_area": "fridge",
          "fronts": [
            {
              "opens": {"type": "door", "hinge": "right", "angle": 115, "reversible": true},
              "bottom": 50,
              "handle": {"width": 12, "projection": 32, "bottom": 1040, "top": 1200, "inset": 40}
            }
          ],
          "clearances": [{"side": "left", "distance": 20}, {"side": "back", "distance": 50}]
        },
        {"type": "gap", "width": 1030, "covered": false}
      ]
    },
    {
      "name": "north upper", "at": {"wall": "north"}, "bottom": 1400, "top": 2100, "depth": 350,
      "items": [
        {
          "type": "cabinet", "name": "cups", "width": 600,
          "fronts": [
            {
              "opens": {"type": "door", "hinge": "right", "angle": 110}, "bottom": 1400,
              "handle": {"width": 12, "projection": 32, "bottom": 1440, "top": 1600, "inset": 40}
            }
          ]
        },
        {
          "type": "cabinet", "name": "plates", "width": 600,
          "fronts": [
            {
              "opens": {"type": "door", "hinge": "left", "angle": 110}, "bottom": 1400,
              "handle": {"width": 12, "projection": 32, "bottom": 1440, "top": 1600, "inset": 40}
            }
          ]
        },
        {"type": "gap", "width": 100, "covered": false},
        {"type": "window", "name": "window", "width": 900, "bottom": 1050, "top": 2000},
        {"type": "gap", "width": 1200, "covered": false}
      ]
    },
    {
      "name": "south side", "at": {"wall": "south"}, "top": 2400, "depth": 600,
      "items": [
        {"type": "gap", "width": 1200, "covered": false},
        {
          "type": "doorway", "name": "hall", "width": 800, "top": 2000,
          "fronts": [{"opens": {"type": "door", "hinge": "left"}, "bottom": 5}]
        },
        {"type": "gap", "width": 1400, "covered": false}
      ]
    }
  ]
}
