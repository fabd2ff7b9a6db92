League: in breach
  Breach: Ben Carver isn't playing for the club.
  Places: 1 of 2 filled, and 1 free for anyone.

  Player    Label         At the club  At local clubs  Place
  Tom Hale  club-trained  1,096 days   1,096 days      reserved for club-trained
