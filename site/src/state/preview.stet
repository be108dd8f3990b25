// Both versions of the effect, and their figures. These follow the effect, and never the playhead.
import ../rules/bake { bake }
import ../rules/census { Census }
import ../rules/version { Version }
import ./editor

pub live length = editor.current.length()
pub live limit = editor.current.limit

pub live original = Version.whole(bake(editor.current))
pub live lighter = @original.thinned(@limit)

pub live original_census = Census.of(@original, @length)
pub live lighter_census = Census.of(@lighter, @length)
