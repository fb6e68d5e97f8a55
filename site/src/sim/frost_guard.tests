test is_at_risk {
  4, false, 1500, 0, 0       => false
  4, false, 1499, 1499, 0    => true
  4, false, 3000, -1, 0      => true
  3, false, 1250, -250, 0    => false
  3, false, 1249, 1249, 0    => true
  7, false, 1500, 0, 0       => false
  7, false, 1499, 1499, 0    => true
  1, false, -1500, -3000, 0  => false
  1, false, -1501, -1501, 0  => true
  1, false, 0, -3001, 0      => true
  3, true, 2500, 1000, 0     => false
  3, true, 2499, 2499, 0     => true
  3, true, 3000, 999, 0      => true
  7, true, 2500, 1000, 0     => false
  1, true, 500, -1000, 0     => false
  1, true, 499, 499, 0       => true
  4, false, 4500, 3999, 3000 => false
  4, false, 4499, 3999, 3000 => true
  4, true, 4500, 3999, 3000  => false
  4, false, 4000, 4000, 3000 => true
  3, false, 2249, 2000, 1000 => true
  2, false, 0, 0, 3000       => false
}

test next_old_setting {
  1, 4, -1500, -3000, 0 => 1
  1, 4, -1, -1, 0       => 1
  1, 4, 0, -1500, 0     => 2
  1, 4, 1749, 1749, 0   => 2
  1, 4, 1750, 250, 0    => 3
  1, 4, 1999, 1999, 0   => 3
  1, 4, 3000, 499, 0    => 3
  1, 4, 2000, 500, 0    => none
  1, 4, 2000, 500, 1    => 3
  3, 4, -1500, -3000, 0 => 3
  1, 7, 2000, 500, 0    => none
  4, 4, -1500, -3000, 0 => none
  4, 2, -1500, -3000, 0 => none
}
