#include "lib/digester_rt.c"
#include "lib/digester_try.c"
