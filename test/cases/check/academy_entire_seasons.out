League: passes
  Places: 2 of 2 filled, and 0 free for anyone.
  By staying, Josh Okafor is club-trained from 2027-05-26.

  Player       Label                At the club            At local clubs         Place
  Sam Birch    club-trained         1,113 days, 3 seasons  1,113 days, 3 seasons  reserved for club-trained
  Josh Okafor  not locally trained  1,112 days, 2 seasons  1,112 days, 2 seasons  open
