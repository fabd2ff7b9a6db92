Cup: passes
  Places: 2 of 3 filled, and 0 free for anyone.
  Must stay empty: 1 (1 reserved for club-trained).

  Player  Label                At the club  At local clubs  Place
  Al      association-trained  914 days     1,645 days      reserved for locally trained
  Ivo     not locally trained  549 days     549 days        open
