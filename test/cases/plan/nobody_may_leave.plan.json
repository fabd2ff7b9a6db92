{
  "moves": [
    {"player": "Nuno Faria", "move": "sign"}
  ],
  "keep": ["Rui Matos"]
}
