League: Nuno Faria fits, in a place that's open
  He is not locally trained.

European Cup: Nuno Faria would force someone off
  He is not locally trained.
  One of these must go: Josh Okafor, Owen Pryce, Rui Matos, Luc Perrin.
  Already in breach: too many players who aren't locally trained (5, and the limit is 4).
  Already without a place: Théo Marchal.
