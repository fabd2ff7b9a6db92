League: passes
  Places: 1 of 3 filled, and 2 free for anyone.
  By staying, Kai Mensah is club-trained from 2027-07-01.
  By staying, Sam Birch is club-trained from 2027-07-01.

  Player      Label                At the club  At local clubs  Place
  Tom Hale    club-trained         3,937 days   3,937 days      reserved for locally trained
  Kai Mensah  not locally trained  792 days     792 days        out on loan
  Sam Birch   not locally trained  792 days     792 days        out on loan

Cup: passes
  Places: 1 of 3 filled, and 2 free for anyone.
  By staying, Kai Mensah is club-trained from 2027-12-01.

  Player      Label                At the club  At local clubs  Place
  Tom Hale    club-trained         2,191 days   2,191 days      reserved for locally trained
  Kai Mensah  not locally trained  792 days     792 days        out on loan
  Sam Birch   not locally trained  792 days     792 days        out on loan

Plan: clear
  Cup: Sam Birch no longer becomes club-trained.
  Cup: Kai Mensah is club-trained from 2027-12-01 instead of 2027-07-01.
