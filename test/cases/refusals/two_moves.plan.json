{
  "moves": [
    {"player": "Nuno Faria", "move": "sign"},
    {"player": "Nuno Faria", "move": "lend", "club": "Eastham", "to": "2027-05-31"}
  ]
}
