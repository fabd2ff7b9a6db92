League: passes
  Places: 2 of 2 filled, and 0 free for anyone.

  Player  Label                At the club  At local clubs  Place
  Al      club-trained         1,095 days   1,126 days      reserved for locally trained
  Bo      association-trained  1,094 days   1,125 days      reserved for locally trained

Cup: in breach
  Breach: too many players who aren't locally trained (1, and the limit is 0).
  Left without a place: Bo.
  Places: 1 of 2 filled, and 0 free for anyone.
  Must stay empty: 1 (1 reserved for locally trained).

  Player  Label                At the club  At local clubs  Place
  Al      club-trained         1,095 days   1,095 days      reserved for locally trained
  Bo      not locally trained  1,094 days   1,094 days      NO PLACE
