// A run's own random numbers. The generator is xoshiro128++, which needs only 32-bit additions,
// shifts and rotations, so a vector can advance one stream in each lane.
part proofs/stream

import random

pub data Stream { a: u32, b: u32, c: u32, d: u32 }

// Returns the stream for one of a seed's runs.
pub fn Stream.new(seed: u64, run: Int) -> Stream {
  claim never panics
  claim terminates

  var source = random.stream(seed, run)
  first = source.next()
  second = source.next()
  Stream {
    a: u32.wrap(first),
    b: u32.wrap(first >> 32),
    c: u32.wrap(second),
    d: u32.wrap(second >> 32),
  }
}

// Returns a number that's strictly between 0 and 1.
pub inline fn Stream.fraction(edit self) -> F32 { to_fraction(@next()) }

pub inline fn Stream.next(edit self) -> u32 {
  bits = (@a +% @d).rotate_left(7) +% @a
  shifted = @b <<% 9
  @c ^= @a
  @d ^= @b
  @b ^= @c
  @a ^= @d
  @c ^= shifted
  @d = @d.rotate_left(11)
  bits
}

// Returns the middle of one of 2^23 equal steps. It's never 0, whose logarithm is infinite, nor 1,
// which would be a wait of no time.
pub inline fn to_fraction(bits: u32) -> F32 {
  claim 5.9e-8 <= result <= 0.999_999_94

  // This makes a step from 1 up to 2, and takes away half a step less than 1, which is exact.
  pattern = (bits >> 9) | 0x3f80_0000
  prove 1.0 <= F32.from_bits(pattern) < 2.0
  F32.from_bits(pattern) - (1.0 - 0.5 / 8_388_608.0)
}
