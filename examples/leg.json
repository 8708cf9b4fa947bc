{
  "work_centers": [{"name": "lathe", "labor_rate": 30, "overhead_rate": 45}],
  "purchased": [{"name": "dowel", "prices": [{"from": 50, "price": 2}], "keep_surplus": true}],
  "assemblies": [
    {
      "name": "leg",
      "components": [{"part": "dowel", "quantity": 0.5}],
      "operations": [{"name": "turn", "work_center": "lathe", "run_minutes": 2, "yield": 0.9}]
    }
  ],
  "stock": [
    {"part": "leg", "quantity": 10, "material": 1.10, "labor": 1, "overhead": 1.50},
    {"part": "dowel", "quantity": 4.5, "material": 1.80}
  ]
}
