{"moves": [
  {"player": "Bo", "move": "lend", "club": "City", "to": "2026-12-31"},
  {"player": "Cy", "move": "lend", "club": "City", "to": "2026-12-31"}
]}
