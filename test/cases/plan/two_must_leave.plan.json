{
  "moves": [
    {"player": "Ben Carver", "move": "sign"}
  ],
  "keep": ["Owen Pryce"]
}
