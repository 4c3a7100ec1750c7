#include "lib/fleet.h"

// The header also defines these types' names as macros, which cgo can't match up between Go files.
#undef fleet_MachineSizeList
#undef fleet_Str
#undef fleet_Text
#undef fleet_TextList
