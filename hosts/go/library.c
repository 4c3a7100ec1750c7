#include "lib/fleet_rt.c"
#include "lib/fleet_try.c"
