Cup: passes
  Places: 3 of 3 filled, and 0 free for anyone.
  By staying, Al is club-trained from 2029-03-01.

  Player  Label                At the club  At local clubs  Place
  Al      not locally trained  183 days     183 days        open
  Bo      not locally trained  182 days     182 days        open
  Cy      not locally trained  0 days       1 day           open
