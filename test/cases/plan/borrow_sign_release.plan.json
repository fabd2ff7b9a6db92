{
  "moves": [
    {"player": "Ivo Serra", "move": "borrow", "to": "2027-06-30", "lists": ["League"]},
    {"player": "Nuno Faria", "move": "sign"},
    {"player": "Jo Lind", "move": "release"}
  ]
}
