Cup: in breach
  Breach: too many players who aren't locally trained (2, and the limit is 1).
  Left without a place: Nuno Faria.
  Places: 2 of 3 filled, and 0 free for anyone.
  Must stay empty: 1 (1 reserved for locally trained).

  Player      Label                At the club  At local clubs  Place
  Tom Hale    club-trained         2,191 days   2,191 days      reserved for locally trained
  Rui Matos   not locally trained  0 days       0 days          open
  Nuno Faria  not locally trained  0 days       0 days          NO PLACE

Plan: in breach
  No departures would be enough.
