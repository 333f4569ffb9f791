{"scenarios": [{
  "name": "capped",
  "target": "max-width",
  "width": {"from": 200, "to": 400, "step": 100},
  "gap": [0, 5],
  "boxes": [
    {"width": 40, "grow": [1, 2], "max-width": [80, "none"]},
    {"width": 40, "grow": 1},
    {"width": 60, "grow": 1}
  ]
}]}
