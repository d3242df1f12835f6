{
  "room": {"width": 2400, "depth": 2400, "height": 2400},
  "guidelines": {"aisle": 1000, "passage": 800, "open_together": "nothing"},
  "rows": [
    {"name": "north base", "at": {"wall": "north"}, "top": 870, "depth": 600, "items": [
      {"type": "cabinet", "name": "corner", "width": 600},
      {"type": "cabinet", "name": "pans", "width": 600,
       "fronts": [{"opens": {"type": "drawer", "travel": 500}, "bottom": 700}]},
      {"type": "gap", "width": 1200}
    ]},
    {"name": "west base", "at": {"wall": "west"}, "top": 870, "depth": 600, "items": [
      {"type": "gap", "width": 1200},
      {"type": "appliance", "name": "oven", "width": 600,
       "fronts": [{"opens": {"type": "door", "hinge": "bottom"}, "bottom": 270,
                   "handle": {"width": 560, "projection": 50, "bottom": 780, "top": 800}}]},
      {"type": "gap", "width": 600}
    ]}
  ]
}
