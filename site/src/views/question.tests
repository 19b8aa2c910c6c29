test rating_of {
  1.0  => :good
  0.8  => :good
  0.79 => :fair
  0.5  => :fair
  0.49 => :poor
}
