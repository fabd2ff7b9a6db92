League: Ben Carver fits, in a place that's open
  He is not locally trained.
  By staying, Ben Carver is club-trained from 2027-09-01.

Cup: Ben Carver fits, in a place that's open
  He is not locally trained.
  By staying, Ben Carver is club-trained from 2029-08-31.
