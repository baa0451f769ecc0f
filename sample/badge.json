{
  "id": "badge",
  "needles": 4,
  "colors": [
    {"name": "field", "color": "#1b2950"},
    {"name": "letter", "color": "#27396b"},
    {"name": "border", "color": "#d9a520", "pin": "119"},
    {"name": "star", "color": "#e0ac2a"},
    {"name": "moon", "color": "#f4f0e0"}
  ],
  "touching": [["field", "border"], ["field", "star"], ["field", "moon"]],
  "distinct": [["field", "letter"]],
  "contrast": 12,
  "loaded": ["101", "136"]
}
