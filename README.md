# Per-vCPU hypercall limiter

A library that a hypervisor written in C calls before it serves each hypercall, so that one noisy guest can't starve the rest.
