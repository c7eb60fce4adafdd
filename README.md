# Side Protection for Routes

A design review service that searches outward from a train's route to find the switches and signals
that keep other vehicles from entering its side. It's an HTTP service on Postgres, written in Stet.
