{
  "moves": [
    {"player": "Nuno Faria", "move": "sign"},
    {"player": "Ivo Serra", "move": "sign"}
  ]
}
