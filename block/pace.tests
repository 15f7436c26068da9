fn stride_after(misses: Int) -> Int {
  var pace: Pace = slowest
  for _ in 0..misses { pace = after_miss(pace) }
  stride(pace)
}

test stride_after {
  0    => 1
  63   => 1
  64   => 2
  128  => 3
  4095 => 64
  4096 => 32
  4160 => 33
}
