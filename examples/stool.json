{
  "work_centers": [{"name": "bench", "labor_rate": 30, "overhead_rate": 15}],
  "purchased": [
    {"name": "dowel", "prices": [{"from": 1, "price": 2.50}, {"from": 10, "price": 2}]},
    {"name": "seat", "prices": [{"from": 1, "price": 8}]}
  ],
  "assemblies": [
    {
      "name": "stool",
      "components": [{"part": "seat", "quantity": 1}, {"part": "leg", "quantity": 3}],
      "operations": [{"name": "glue", "work_center": "bench", "run_minutes": 6}]
    },
    {
      "name": "leg",
      "components": [{"part": "dowel", "quantity": 0.5}],
      "operations": [
        {"name": "turn", "work_center": "bench", "setup_minutes": 20, "run_minutes": 2,
         "yield": 0.9}
      ]
    }
  ]
}
