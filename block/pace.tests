fn stride_after(misses: Int) -> Int {
  var stride: Stride = 1
  for _ in 0..misses / misses_per_stride { stride = next(stride) }
  stride
}

test stride_after {
  0    => 1
  63   => 1
  64   => 2
  128  => 3
  4095 => 64
  4096 => 32
  4160 => 33
}
