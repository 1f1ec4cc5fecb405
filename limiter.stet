// Rations a hypervisor's hypercalls, with a token bucket for each vCPU.
