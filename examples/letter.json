{
  "width": 148,
  "height": 210,
  "border": 6,
  "root": [10, 200],
  "blocked": [
    {"polygon": [[44, 30], [124, 30], [124, 96], [100, 96], [100, 128], [124, 128], [124, 168], [30, 168], [30, 62], [44, 62]]},
    {"rect": [84, 176, 40, 10]}
  ],
  "largest_curl": 28,
  "smallest_curl": 7,
  "curl_gap": 2.5,
  "stem_width": 0.8,
  "gap": 0.6,
  "leaf_length": 7,
  "stem_color": "#31597f",
  "leaves": [
    {"shape": "M0 0 C-9-6 -12-16 0-30 C12-16 9-6 0 0 Z M0 0 V-22", "color": "#dcae3e"},
    {"shape": "oak", "color": "#7fa7a0"}
  ],
  "flowers": [
    {"petal": "M0 0 L-5-14 Q-4-19 -2-16 L0-20 L2-16 Q4-19 5-14 Z", "petals": 8, "color": "#6f95d0", "heart_color": "#dcae3e"},
    {"petal": "slender", "petals": 12, "color": "#fff"}
  ]
}
