Cup: Jo fits, in a place that's open
  He is not locally trained.
  By staying, Jo is club-trained from 2032-01-01.

League: Jo is exempt, and needs no place
  He is not locally trained.
  By staying, Jo is club-trained from 2032-01-01.
