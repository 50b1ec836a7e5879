test unwrap {
  10, 11         => 11
  10, 10         => 10
  10, 7          => 7
  65_535, 0      => 65_536
  65_536, 65_535 => 65_535
  196_600, 5     => 196_613
  0, 65_535      => -1
  0, 32_768      => 32_768
  0, 32_769      => -32_767
  32_768, 0      => 65_536
}

test distance {
  5, 5      => 0
  65_530, 4 => 10
  5, 4      => 65_535
}

expect wrap(65_536) == 0 and wrap(131_071) == 65_535 and wrap(-1) == 65_535
