{
  "needles": 6,
  "colors": [
    {"name": "text", "color": "#1b2950"},
    {"name": "shield", "color": "#c8202f"},
    {"name": "star", "color": "#ffffff"}
  ],
  "distinct": [["shield", "star"]],
  "on_fabric": ["text", "shield"],
  "fabrics": [
    {"name": "white", "color": "#f5f5f2"},
    {"name": "navy", "color": "#1c2748"}
  ]
}
