// Tests README.md's C example, which test/release.sh copies to example.c.

#include "example.c"
#include <assert.h>

#define SECOND UINT64_C(3000000000)

int main(void) {
  struct vcpu vcpu = {0};
  assert(!start_vcpu(&vcpu, 0, SECOND));
  assert(!may_serve(&vcpu, SECOND));

  assert(start_vcpu(&vcpu, SECOND, SECOND));
  assert(!may_serve(&vcpu, SECOND - 1));
  for (int i = 0; i < 200; i++) assert(may_serve(&vcpu, SECOND));
  assert(!may_serve(&vcpu, SECOND));
  assert(!may_serve(&vcpu, SECOND + SECOND / 1000 - 1));
  assert(may_serve(&vcpu, SECOND + SECOND / 1000));
  return 0;
}
