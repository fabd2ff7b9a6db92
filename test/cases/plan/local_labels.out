Cup: passes
  Places: 0 of 3 filled, and 1 free for anyone.
  Must stay empty: 2 (1 reserved for club-trained, 1 reserved for locally trained).
  By staying, Gus is association-trained from 2027-10-31.
  By staying, Gus is club-trained from 2028-10-30.
  By staying, Hal is association-trained from 2027-07-01.
  By staying, Hal is club-trained from 2028-10-30.

  Player  Label                At the club  At local clubs  Place
  Fin     not locally trained  62 days      974 days        out on loan
  Gus     not locally trained  427 days     792 days        out on loan
  Hal     not locally trained  427 days     792 days        out on loan

Plan: clear
  Cup: Gus is locally trained from 2027-10-31 instead of 2027-07-01.
  Cup: Gus is club-trained from 2028-10-30 instead of 2028-06-30.
  Cup: Fin no longer becomes locally trained.
  Cup: Hal is club-trained from 2028-10-30 instead of 2028-06-30.
