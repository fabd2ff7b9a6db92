League: passes
  Places: 7 of 7 filled, and 0 free for anyone.
  By staying, Kai Mensah is club-trained from 2027-07-01.
  By staying, Sam Birch is club-trained from 2027-07-01.

  Player        Label                At the club  At local clubs  Place
  Tom Hale      club-trained         4,017 days   4,017 days      reserved for locally trained
  Josh Okafor   club-trained         1,461 days   1,461 days      reserved for locally trained
  Dan Reeve     association-trained  0 days       2,192 days      reserved for locally trained
  Owen Pryce    association-trained  0 days       2,922 days      reserved for locally trained
  Luc Perrin    not locally trained  0 days       0 days          open
  Théo Marchal  not locally trained  427 days     427 days        exempt
  Kai Mensah    association-trained  792 days     2,984 days      out on loan
  Sam Birch     not locally trained  792 days     792 days        out on loan
  Nuno Faria    not locally trained  0 days       0 days          open
  Ben Carver    association-trained  0 days       2,922 days      open

European Cup: in breach
  Breach: too many players who aren't locally trained (5, and the limit is 4).
  Left without a place: Nuno Faria.
  Places: 6 of 8 filled, and 0 free for anyone.
  Must stay empty: 2 (1 reserved for club-trained, 1 reserved for locally trained).
  By staying, Kai Mensah is club-trained from 2027-12-01.
  By staying, Sam Birch is association-trained from 2027-05-26.
  By staying, Sam Birch is club-trained from 2028-04-30.

  Player        Label                At the club            At local clubs         Place
  Tom Hale      club-trained         2,556 days, 7 seasons  2,556 days, 7 seasons  reserved for club-trained
  Josh Okafor   not locally trained  731 days, 2 seasons    731 days, 2 seasons    open
  Dan Reeve     association-trained  0 days                 2,192 days, 6 seasons  reserved for locally trained
  Owen Pryce    not locally trained  0 days                 0 days                 open
  Luc Perrin    not locally trained  0 days                 0 days                 open
  Théo Marchal  not locally trained  427 days, 1 season     427 days, 1 season     open
  Kai Mensah    association-trained  792 days, 2 seasons    1,158 days, 3 seasons  out on loan
  Sam Birch     not locally trained  761 days, 2 seasons    792 days, 2 seasons    out on loan
  Nuno Faria    not locally trained  0 days                 0 days                 NO PLACE
  Ben Carver    association-trained  0 days                 2,556 days, 7 seasons  not listed

Plan: in breach
  European Cup: Kai Mensah is club-trained from 2027-12-01 instead of 2027-05-26.
  Fewest to leave: 1, such as Théo Marchal.
  Could be among them: Owen Pryce, Luc Perrin, Théo Marchal.
