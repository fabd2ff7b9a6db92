League: Zed would force someone off
  He is not locally trained.
  One of these must go: Cy.
  Already in breach: too many players who need a place (4, and the limit is 3).
  Already in breach: too many players who aren't club-trained (3, and the limit is 2).
  Already in breach: too many players who aren't locally trained (2, and the limit is 1).
  Already without a place: Dan.

Cup: Zed can't be listed, since there's no place that he may fill
  He is not locally trained.
