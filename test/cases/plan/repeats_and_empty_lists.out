League: in breach
  Breach: Bo is named more than once.
  Places: 2 of 3 filled, and 1 free for anyone.

  Player  Label                At the club  At local clubs  Place
  Al      club-trained         2,192 days   2,192 days      open
  Bo      not locally trained  0 days       0 days          open
  Cy      not locally trained  0 days       0 days          not listed
  Dan     association-trained  0 days       2,192 days      not listed

Cup: passes
  Places: 2 of 3 filled, and 1 free for anyone.

  Player  Label                At the club  At local clubs  Place
  Al      club-trained         2,192 days   2,192 days      not listed
  Bo      not locally trained  0 days       0 days          not listed
  Cy      not locally trained  0 days       0 days          open
  Dan     association-trained  0 days       2,192 days      reserved for locally trained

Plan: in breach
