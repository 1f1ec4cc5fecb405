// The random numbers that the C tests share.

#pragma once
#include <stdint.h>

// This is xorshift, with a fixed seed so that a failure repeats.
static inline uint64_t random_bits(void) {
  static uint64_t state = 1;
  state ^= state << 13;
  state ^= state >> 7;
  state ^= state << 17;
  return state;
}

// Returns a number of up to `bits` bits. Each length is as likely, and one in four is all ones.
static inline uint64_t random_any_size(unsigned bits) {
  uint64_t mask = UINT64_MAX >> (63 - random_bits() % bits);
  return random_bits() % 4 == 0 ? mask : random_bits() & mask;
}
