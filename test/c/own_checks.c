// A hypervisor with no C library, which has its own `assert` and `jmp_buf`. It's for x86-64 Linux.

_Noreturn void hv_panic(void);
#define assert(c) ((c) ? (void)0 : hv_panic())
typedef unsigned long jmp_buf[8];
#include "limiter.h"
int hypercall(unsigned index) { assert(index < 8); return index; }

static _Noreturn void exit_with(int status) {
  for (;;) __asm__ volatile("syscall" : : "a"(60), "D"(status) : "rcx", "r11");
}

static bool should_panic;
_Noreturn void hv_panic(void) { exit_with(should_panic ? 0 : 1); }

// It exits with 0 only if the limiter works, and the bad index alone reaches `hv_panic`.
__attribute__((force_align_arg_pointer)) _Noreturn void _start(void) {
  limiter_Limits limits = {.calls_per_second = 100, .burst = 50};
  limiter_Bucket bucket = limiter_Bucket_new(&limits, 1000, 0).value;
  if (limiter_Bucket_decide(&bucket, 0) != limiter_Verdict_serve) exit_with(2);
  if (hypercall(3) != 3) exit_with(3);

  should_panic = true;
  exit_with(hypercall(99));
}
