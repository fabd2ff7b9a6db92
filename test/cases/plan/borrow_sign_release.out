League: passes
  Places: 4 of 4 filled, and 0 free for anyone.

  Player      Label                At the club  At local clubs  Place
  Tom Hale    club-trained         3,937 days   3,937 days      reserved for locally trained
  Rui Matos   not locally trained  0 days       0 days          open
  Nuno Faria  not locally trained  0 days       0 days          open
  Ivo Serra   not locally trained  0 days       0 days          open

Cup: passes
  Places: 3 of 3 filled, and 0 free for anyone.

  Player      Label                At the club  At local clubs  Place
  Tom Hale    club-trained         2,191 days   2,191 days      reserved for locally trained
  Rui Matos   not locally trained  0 days       0 days          open
  Nuno Faria  not locally trained  0 days       0 days          open
  Ivo Serra   not locally trained  0 days       0 days          not listed

Plan: clear
