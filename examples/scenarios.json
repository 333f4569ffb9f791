{
  "scenarios": [
    {
      "name": "grow-to-limit",
      "target": "max-width",
      "width": {"from": 200, "to": 400, "step": 100},
      "gap": [0, 10],
      "boxes": [
        {"width": 40, "grow": [1, 2], "max-width": [80, 120]},
        {"width": 40, "grow": 1},
        {"width": 60, "grow": 2, "max-width": [150, "none"]}
      ]
    },
    {
      "name": "shares",
      "target": "grow",
      "width": [300, 360],
      "boxes": [{"width": 0, "grow": {"from": 1, "to": 3}}, {"width": 60, "grow": [0, 1, 4]}]
    },
    {
      "name": "crowded",
      "target": "shrink",
      "width": [200, 300, 400],
      "boxes": [{"width": 100, "shrink": [0, 1, 2]}, {"width": 300}]
    },
    {
      "name": "shrink-to-limit",
      "target": "min-width",
      "width": [150, 240],
      "direction": ["row", "row-reverse"],
      "boxes": [{"width": 120, "min-width": [40, 110]}, {"width": 120, "min-width": 70}, {"width": 120}]
    },
    {
      "name": "gaps",
      "target": "gap",
      "width": 320,
      "gap": {"from": 0, "to": 24, "step": 8},
      "wrap": ["nowrap", "wrap"],
      "boxes": [{"width": 100, "grow": 1}, {"width": 100, "grow": 1}, {"width": 100}]
    },
    {
      "name": "wrapping",
      "target": "wrap",
      "width": {"from": 160, "to": 480, "step": 80},
      "gap": 10,
      "wrap": ["wrap", "wrap-reverse"],
      "boxes": [{"width": 90, "grow": 1}, {"width": 60}, {"width": 120, "grow": 1}, {"width": 110}]
    },
    {
      "name": "reversed",
      "target": "direction",
      "width": 300,
      "direction": "row-reverse",
      "text-direction": ["ltr", "rtl"],
      "boxes": [{"width": 50, "color": "pink"}, {"width": 80, "grow": [0, 1], "color": "sky"}]
    },
    {
      "name": "right-to-left",
      "target": "text-direction",
      "width": [200, 300],
      "wrap": "wrap",
      "text-direction": "rtl",
      "boxes": [{"width": 70}, {"width": 80}, {"width": 90}]
    },
    {
      "name": "justified",
      "target": "justify-content",
      "width": [150, 310],
      "gap": 5,
      "direction": ["row", "row-reverse"],
      "justify-content": ["flex-end", "center", "space-between", "space-around", "space-evenly"],
      "boxes": [{"width": 40, "shrink": 0}, {"width": 60, "shrink": 0}, {"width": 80, "shrink": 0}]
    },
    {
      "name": "aligned-lines",
      "target": "align-content",
      "width": 200,
      "height": [70, 210],
      "gap": 10,
      "wrap": ["wrap", "wrap-reverse"],
      "align-content": ["flex-start", "flex-end", "center", "space-between", "space-around", "space-evenly"],
      "boxes": [{"width": 80}, {"width": 80, "height": 20}, {"width": 120}]
    },
    {
      "name": "aligned-boxes",
      "target": "align-items",
      "width": 240,
      "height": ["auto", 40, 120],
      "align-items": ["flex-end", "center"],
      "boxes": [{"width": 60, "height": 20}, {"width": 60, "height": 80}, {"width": 60}]
    },
    {
      "name": "odd-one-out",
      "target": "align-self",
      "width": 240,
      "height": 100,
      "align-items": "center",
      "boxes": [
        {"width": 60},
        {"width": 60, "height": [20, "auto"], "align-self": ["stretch", "flex-start", "flex-end"]},
        {"width": 60}
      ]
    },
    {
      "name": "stretched",
      "target": "stretch",
      "width": 200,
      "height": ["auto", 160],
      "wrap": ["nowrap", "wrap", "wrap-reverse"],
      "boxes": [{"width": 80}, {"width": 80, "height": "auto"}, {"width": 120, "height": 20}]
    }
  ]
}
