League: in breach
  Breach: too many players who need a place (6, and the limit is 5).
  Left without a place: Ben Carver.
  Places: 5 of 5 filled, and 0 free for anyone.

  Player        Label                At the club  At local clubs  Place
  Tom Hale      club-trained         3,937 days   3,937 days      reserved for locally trained
  Dan Reeve     association-trained  0 days       3,165 days      reserved for locally trained
  Rui Matos     not locally trained  0 days       0 days          open
  Luc Perrin    not locally trained  0 days       0 days          open
  Owen Pryce    association-trained  0 days       3,165 days      open
  Theo Marchal  not locally trained  427 days     427 days        exempt
  Ben Carver    association-trained  0 days       2,710 days      NO PLACE

Cup: in breach
  Breach: too many players who need a place (7, and the limit is 5).
  Breach: too many players who aren't club-trained (6, and the limit is 4).
  Breach: too many players who aren't locally trained (4, and the limit is 3).
  Left without a place: Theo Marchal, Ben Carver.
  Places: 5 of 5 filled, and 0 free for anyone.

  Player        Label                At the club  At local clubs  Place
  Tom Hale      club-trained         2,191 days   2,191 days      reserved for club-trained
  Dan Reeve     association-trained  0 days       2,191 days      reserved for locally trained
  Rui Matos     not locally trained  0 days       0 days          open
  Luc Perrin    not locally trained  0 days       0 days          open
  Owen Pryce    not locally trained  0 days       0 days          open
  Theo Marchal  not locally trained  427 days     427 days        NO PLACE
  Ben Carver    association-trained  0 days       2,191 days      NO PLACE

Plan: in breach
  Fewest to leave: 2, such as Luc Perrin, Theo Marchal.
  Could be among them: Dan Reeve, Rui Matos, Luc Perrin, Theo Marchal.
