{
  "width": 210,
  "height": 297,
  "root": [14, 283],
  "blocked": [
    {"rect": [58, 62, 118, 150]},
    {"rect": [42, 48, 40, 42]},
    {"polygon": [[58, 212], [176, 212], [135, 236], [99, 236]]},
    {"circle": [172, 262, 13]}
  ],
  "paper_color": "#fbf5e6"
}
