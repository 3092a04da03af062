#include <stdlib.h>
#include "lib/negotiator.h"

// The header defines these types' names as macros too, which cgo can't match up between files.
#undef negotiator_SpanList
#undef negotiator_Text
