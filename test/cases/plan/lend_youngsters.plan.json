{
  "moves": [
    {"player": "Sam Birch", "move": "lend", "club": "Valmont", "to": "2027-01-31"},
    {"player": "Kai Mensah", "move": "lend", "club": "Valmont", "to": "2027-01-31"}
  ]
}
