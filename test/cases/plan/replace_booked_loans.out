Cup: passes
  Places: 0 of 3 filled, and 1 free for anyone.
  Must stay empty: 2 (1 reserved for club-trained, 1 reserved for locally trained).
  By staying, Bo is association-trained from 2027-07-01.
  By staying, Bo is club-trained from 2027-10-31.
  By staying, Cy is association-trained from 2027-07-01.
  By staying, Cy is club-trained from 2027-10-31.

  Player  Label                At the club  At local clubs  Place
  Bo      not locally trained  792 days     792 days        out on loan
  Cy      not locally trained  792 days     792 days        out on loan

Plan: clear
  Cup: Cy is club-trained from 2027-10-31 instead of 2027-09-29.
