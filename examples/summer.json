{
  "moves": [
    {"player": "Nuno Faria", "move": "sign"},
    {"player": "Ben Carver", "move": "borrow", "to": "2027-05-31", "lists": ["League"]},
    {"player": "Kai Mensah", "move": "lend", "club": "Valmont", "to": "2027-01-31"},
    {"player": "Rui Matos", "move": "release"}
  ],
  "keep": ["Josh Okafor"]
}
