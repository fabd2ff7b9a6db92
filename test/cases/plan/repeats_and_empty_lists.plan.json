{
  "moves": [
    {"player": "Cy", "move": "sign", "lists": []},
    {"player": "Dan", "move": "borrow", "to": "2026-09-01", "lists": ["Cup", "Cup"]},
    {"player": "Eli", "move": "release"}
  ],
  "keep": ["Al", "Al"]
}
