test mm {
  0.2   => "0.2"
  596.8 => "596.8"
  1000  => "1000"
}

test square_mm {
  0         => "0"
  0.04      => "0.04"
  1909.76   => "1,909.76"
  3395.2    => "3,395.2"
  3_600_000 => "3,600,000"
}
