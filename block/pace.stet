// Chooses how far the encoder moves after a probe that finds nothing. It starts at one byte, and
// takes a byte more after every 64 misses. A repeat starts it over.

pub const misses_per_stride = 64

// The stride stops growing here, since a longer one would save little time and step over more.
const longest_stride = 64

// A steady stride would never meet a repeat whose distance isn't a multiple of it. So after the
// longest, the stride drops back to this one and grows again.
const cruising_stride = 32

pub type Stride = Int where 1 <= it <= longest_stride

pub inline fn next(stride: Stride) -> Stride { Stride.of(stride + 1) else cruising_stride }
