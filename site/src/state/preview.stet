// Both versions of the effect, and their figures. These follow the effect, and never the playhead.
import ../rules/census { Census, Share, Span }
import ../rules/effect { Emitter, EmitterId }
import ../rules/pair { Pair }
import ./editor

pub live length = editor.current.length()
pub live limit = editor.current.limit

pub live pair = Pair.of(editor.current)
pub live original = @pair.original
pub live lighter = @pair.lighter

pub live original_census = Census.of(@original, @length)
pub live lighter_census = Census.of(@lighter, @length)

// The most particles that the minimums hold at once.
pub live needed_limit = Census.of(@pair.held, @length).peak()

pub fn short_spans(emitter: Emitter) -> List<Span> {
  @lighter_census.short_spans(@original_census, emitter)
}

pub fn lowest_share(id: EmitterId) -> Share? { @lighter_census.lowest_share(@original_census, id) }

pub live short_emitters = editor.current.emitters.filter(it => not short_spans(it).is_empty())
