Cup: in breach
  Breach: too many players who need a place (12, and the limit is 1).
  Left without a place: P2, P3, P4, P5, P6, P7, P8, P9, P10, P11, P12.
  Places: 1 of 1 filled, and 0 free for anyone.

  Player  Label                At the club  At local clubs  Place
  P1      not locally trained  0 days       0 days          open
  P2      not locally trained  0 days       0 days          NO PLACE
  P3      not locally trained  0 days       0 days          NO PLACE
  P4      not locally trained  0 days       0 days          NO PLACE
  P5      not locally trained  0 days       0 days          NO PLACE
  P6      not locally trained  0 days       0 days          NO PLACE
  P7      not locally trained  0 days       0 days          NO PLACE
  P8      not locally trained  0 days       0 days          NO PLACE
  P9      not locally trained  0 days       0 days          NO PLACE
  P10     not locally trained  0 days       0 days          NO PLACE
  P11     not locally trained  0 days       0 days          NO PLACE
  P12     not locally trained  0 days       0 days          NO PLACE

Plan: in breach
  More than 10 would have to leave.
