League: Bo fits, in a place that's open
  He is not locally trained.
  By staying, Bo is club-trained from 2027-07-01.

Cup: Bo fits, in a place that's open
  He is not locally trained.
  By staying, Bo is club-trained from 2027-09-01.
