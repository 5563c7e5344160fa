// What an amendment asks for, once its terms have been read.
import ./grants { Grants }

// `revision` is the one that it's meant to change.
pub data Amendment { revision: Int, grants: Grants }
