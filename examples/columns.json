{
  "width": 148,
  "height": 210,
  "border": 6,
  "text_gap": 1.5,
  "root": [134, 198],
  "blocked": [
    {"rect": [11, 12, 50, 152]},
    {"rect": [67.5, 12, 50, 152]}
  ],
  "runners": true,
  "largest_curl": 26,
  "smallest_curl": 7,
  "curl_gap": 2.5,
  "stem_width": 0.8,
  "gap": 0.5,
  "leaf_length": 7.5,
  "paper_color": "#fbf5e6"
}
