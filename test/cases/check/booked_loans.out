Cup: passes
  Places: 1 of 3 filled, and 0 free for anyone.
  Must stay empty: 2 (1 reserved for club-trained, 1 reserved for locally trained).
  By staying, Cy is association-trained from 2027-07-01.
  By staying, Cy is club-trained from 2027-09-29.
  By staying, Dan is club-trained from 2029-06-30.
  By staying, Eli is club-trained from 2027-07-01.

  Player  Label                At the club  At local clubs  Place
  Bo      not locally trained  730 days     730 days        out on loan
  Cy      not locally trained  792 days     792 days        open
  Dan     not locally trained  62 days      62 days         not listed
  Eli     not locally trained  792 days     792 days        not listed

League: passes
  Places: 1 of 3 filled, and 0 free for anyone.
  Must stay empty: 2 (1 reserved for club-trained, 1 reserved for locally trained).
  By staying, Bo is club-trained from 2027-07-01.
  By staying, Cy is club-trained from 2027-07-01.
  By staying, Dan is club-trained from 2030-06-30.
  By staying, Eli is club-trained from 2027-07-01.

  Player  Label                At the club  At local clubs  Place
  Bo      not locally trained  792 days     792 days        out on loan
  Cy      not locally trained  792 days     792 days        open
  Dan     not locally trained  0 days       0 days          not listed
  Eli     not locally trained  792 days     792 days        not listed
