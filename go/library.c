#include "lib/negotiator_rt.c"
#include "lib/negotiator_try.c"
