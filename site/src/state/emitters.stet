// Adds, shuffles, removes and rearranges emitters.
import extra/sortable { Move }
import widgets/toasts
import ../rules/effect { Emitter, EmitterId, Seed, max_emitters, seed_count }
import ../rules/presets { Preset }
import ./editor
import ./playhead
import ./preview
import ./selection

pub live is_full = editor.current.emitters.size == max_emitters

// The new clip starts at the playhead, or as near to it as fits.
pub fn add(preset: Preset) {
  var emitter = preset.emitter()
  emitter.clip.trim_end(emitter.clip.end, preview.length)
  emitter.clip.move_by(playhead.frame, preview.length)
  insert(emitter)
}

pub fn duplicate_selected() { insert(copy (selection.emitter else return)) }

// Each gets a new seed, or two of a kind would be drawn exactly on top of each other.
fn insert(model: Emitter) {
  if @is_full {
    return toasts.show("An effect can have up to {max_emitters} emitters.")
  }

  seed = new_seed()
  var added: EmitterId? = none
  editor.change(effect => added = effect.add(Emitter { ..model, seed }))
  if added is some(id) and editor.current.emitter(id) is not none { selection.choose(id) }
}

pub fn shuffle_selected() {
  seed = new_seed()
  selection.change(it => it.seed = seed)
}

fn new_seed() -> Seed { Random.below(seed_count) }

pub fn remove_selected() {
  id = selection.id else return
  editor.change(effect => effect.remove(id))
}

pub fn toggle_mute(id: EmitterId) {
  editor.change(effect => {
    edit emitter = effect.emitter(id) else return
    emitter.is_muted = not emitter.is_muted
  })
}

pub fn rearrange(move: Move<Int>) {
  // The selected emitter may only be standing in, as the first in the list.
  if selection.id is some(id) { selection.choose(id, key: selection.key_position) }
  editor.change(effect => {
    var emitters = copy effect.emitters
    move.apply(edit emitters, emitter => Int(emitter.id))

    // allow(slow-guard): An effect has only a few ids to check.
    effect.emitters = emitters
  })
}
