// Both versions of the effect, and their figures. These follow the effect, and never the playhead.
import ../rules/census { Census }
import ../rules/pair { Pair }
import ./editor

pub live length = editor.current.length()
pub live limit = editor.current.limit

pub live pair = Pair.of(editor.current)
pub live original = @pair.original
pub live lighter = @pair.lighter

pub live original_census = Census.of(@original, @length)
pub live lighter_census = Census.of(@lighter, @length)
