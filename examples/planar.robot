link upper on base
  turning shoulder about z
  move x 0.4
tool tip on upper with orientation
  turning elbow about z
  move x 0.25
