// Opens and downloads effects. Opening one is a step like any other, so it can be undone.
import browser
import json
import storage
import widgets/toasts
import ../rules/effect { Effect }
import ../rules/export
import ../rules/fitting { fitted }
import ../rules/shelf { Shelf }
import ./editor
import ./history
import ./playhead
import ./preview
import ./selection

// The largest effect is far smaller than this, so a file that's larger isn't worth reading.
const max_file_size = 1_000_000

live shelf = storage.slot("shelf", Shelf {}, area: :unsent)
pub live replaced = @shelf.value.effects

fn read_effect(text: Str) -> Effect? {
  var effect = try json.try_decode<Effect>(text)

  // A file that was written by hand may have a clip beyond the end, where nobody could reach it.
  effect.set_seconds(effect.seconds)
  effect
}

pub fn open(effect: Effect) { open_or_refuse(effect, "“{effect.title()}”") }

pub action open_file(file: File) {
  queue if running

  text = if Files.size(file) <= max_file_size { await Files.read_text(file) } else { none }
  effect = read_effect(text else "") else return refuse(Files.name(file))
  open_or_refuse(effect, Files.name(file))
}

fn open_or_refuse(original: Effect, name: Str) {
  opened = fitted(original) else return refuse(name)
  (outgoing, now) = (copy editor.current, Clock.now())
  pushed_off = @shelf.change(it => it.put(copy outgoing, now))
  editor.change(effect => effect = copy opened)
  selection.clear()
  playhead.start_over()
  toasts.show("Opened “{opened.name}”. Undo or the Samples menu brings back what was here.")
  history.say_if_trimmed(original)
  for effect in pushed_off {
    if effect != opened { offer(effect) }
  }
}

// This may be the only copy that's left, so each notice stays until it's used or closed.
action offer(effect: Effect) {
  overlap if running

  text = "“{effect.title()}” has dropped off the Samples menu."
  if await toasts.show_with_button(text, "Download", kind: :warning, duration: 0s) {
    download_effect(effect)
  }
}

fn refuse(name: Str) {
  toasts.show("{name} isn't an effect that this editor can open.", kind: :error)
}

pub fn download_effect(effect: Effect) { download(json.encode(effect), effect, "effect") }

pub fn download_lighter_version() {
  download(export.lighter_file(preview.pair), editor.current, "lighter")
}

fn download(text: Str, effect: Effect, kind: Str) {
  name = if effect.name.is_blank() { "Sparkle" } else { effect.name.trim() }
  Files.download(File([text], "{name}.{kind}.json"))
}
