{
  "moves": [
    {"player": "Kai Mensah", "move": "lend", "club": "Eastham", "to": "2027-07-01"}
  ]
}
