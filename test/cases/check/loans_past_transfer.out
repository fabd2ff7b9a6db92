Cup: passes
  Places: 1 of 2 filled, and 1 free for anyone.
  By staying, Al is club-trained from 2027-10-31.
  By staying, Bo is club-trained from 2027-07-30.

  Player  Label                At the club  At local clubs  Place
  Al      not locally trained  792 days     792 days        out on loan
  Bo      not locally trained  792 days     792 days        open
