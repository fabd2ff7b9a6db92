League: passes
  Places: 1 of 3 filled, and 1 free for anyone.
  Must stay empty: 1 (1 reserved for locally trained).
  By staying, Theo Marchal is club-trained from 2027-10-31.

  Player        Label                At the club  At local clubs  Place
  Theo Marchal  not locally trained  792 days     792 days        out on loan
  Luc Perrin    not locally trained  0 days       0 days          open

Cup: passes
  Places: 1 of 3 filled, and 1 free for anyone.
  Must stay empty: 1 (1 reserved for locally trained).
  By staying, Theo Marchal is club-trained from 2028-10-30.

  Player        Label                At the club  At local clubs  Place
  Theo Marchal  not locally trained  427 days     427 days        out on loan
  Luc Perrin    not locally trained  0 days       0 days          open

Plan: clear
  League: Theo Marchal is club-trained from 2027-10-31 instead of 2027-07-01.
  Cup: Theo Marchal is club-trained from 2028-10-30 instead of 2028-06-30.
