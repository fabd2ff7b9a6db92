{
  "moves": [
    {"player": "Theo Marchal", "move": "lend", "club": "Valmont", "to": "2026-12-31"}
  ]
}
