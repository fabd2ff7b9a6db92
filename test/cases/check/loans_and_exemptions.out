Cup: in breach
  Breach: Bo isn't playing for the club.
  Breach: Al is named more than once.
  Places: 3 of 4 filled, and 1 free for anyone.

  Player  Label                At the club  At local clubs  Place
  Al      club-trained         2,192 days   2,192 days      reserved for club-trained
  Bo      not locally trained  0 days       0 days          out on loan
  Cy      association-trained  0 days       2,192 days      reserved for locally trained
  Dan     not locally trained  731 days     731 days        open
  Eli     not locally trained  852 days     852 days        exempt
  Fin     not locally trained  487 days     487 days        not listed, exempt
