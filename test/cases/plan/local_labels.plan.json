{"moves": [
  {"player": "Gus", "move": "lend", "club": "Porto", "to": "2026-12-31"},
  {"player": "Fin", "move": "lend", "club": "Porto", "to": "2027-06-30"},
  {"player": "Hal", "move": "lend", "club": "City", "to": "2026-12-31"}
]}
