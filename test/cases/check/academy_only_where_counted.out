League: passes
  Places: 2 of 2 filled, and 0 free for anyone.

  Player      Label                At the club  At local clubs  Place
  Kai Mensah  club-trained         1,523 days   1,523 days      reserved for club-trained
  Luc Perrin  not locally trained  0 days       0 days          open

Cup: in breach
  Breach: too many players who aren't club-trained (2, and the limit is 1).
  Left without a place: Kai Mensah.
  Places: 1 of 2 filled, and 0 free for anyone.
  Must stay empty: 1 (1 reserved for club-trained).
  By staying, Kai Mensah is club-trained from 2027-07-01.

  Player      Label                At the club  At local clubs  Place
  Kai Mensah  not locally trained  792 days     792 days        NO PLACE
  Luc Perrin  not locally trained  0 days       0 days          open

Shield: passes
  Places: 1 of 2 filled, and 0 free for anyone.
  Must stay empty: 1 (1 reserved for club-trained).
  By staying, Kai Mensah is club-trained from 2027-07-01.

  Player      Label                At the club  At local clubs  Place
  Kai Mensah  not locally trained  792 days     792 days        open
  Luc Perrin  not locally trained  0 days       0 days          not listed
