{
  "moves": []
}
