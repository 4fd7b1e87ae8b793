// A hotel and its terms, as the operator's file gives them. The types refuse a file that's
// ambiguous or out of range.
import json { Json }

pub type Name = Text where 1 <= it.size <= 200, "must be 1 to 200 bytes"

pub data Hotel is Json { id: Name, city: Name }
