// Where the playhead is. It's always on a whole frame, and that number is all that a picture
// learns from it.
import ./preview

// The page opens on its busiest moment, where the two versions differ most.
var position = preview.original_census.busiest_frame()

// The effect may have been shortened since the playhead was put there.
pub live frame = min(@position, preview.length - 1)
