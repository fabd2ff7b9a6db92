League: passes
  Places: 3 of 3 filled, and 0 free for anyone.

  Player      Label                At the club  At local clubs  Place
  Dan Reeve   association-trained  0 days       1,095 days      reserved for locally trained
  Owen Pryce  not locally trained  0 days       1,094 days      open
  Rui Matos   not locally trained  1 day        1 day           open
