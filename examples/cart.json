{
  "work_centers": [
    {"name": "machine shop", "labor_rate": 38, "overhead_rate": 55},
    {"name": "bench", "labor_rate": 24, "overhead_rate": 12}
  ],
  "purchased": [
    {"name": "steel tube", "prices": [{"from": 1, "price": 14.50}, {"from": 100, "price": 12.80}]},
    {"name": "tire", "prices": [{"from": 50, "price": 6.20}]},
    {"name": "bolt", "prices": [{"from": 1, "price": 0.12}, {"from": 1500, "price": 0.085}]},
    {"name": "carton", "prices": [{"from": 250, "price": 1.10}]}
  ],
  "assemblies": [
    {
      "name": "cart",
      "components": [
        {"part": "frame", "quantity": 1},
        {"part": "wheel", "quantity": 2},
        {"part": "bolt", "quantity": 8},
        {"part": "carton", "quantity": 1, "operation": "pack"}
      ],
      "operations": [
        {"name": "assemble", "work_center": "bench", "setup_minutes": 20, "run_minutes": 12, "yield": 0.98},
        {"name": "pack", "work_center": "bench", "run_minutes": 2}
      ]
    },
    {
      "name": "frame",
      "components": [{"part": "steel tube", "quantity": 0.75}, {"part": "wheel", "quantity": 1}],
      "operations": [
        {"name": "weld", "work_center": "machine shop", "setup_minutes": 45, "run_minutes": 9, "yield": 0.95}
      ]
    },
    {
      "name": "wheel",
      "components": [{"part": "tire", "quantity": 1}, {"part": "bolt", "quantity": 3}],
      "operations": [
        {"name": "press", "work_center": "machine shop", "setup_minutes": 30, "run_minutes": 1.5, "yield": 0.97}
      ]
    }
  ]
}
