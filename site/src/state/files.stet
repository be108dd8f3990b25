// Opens and downloads effects. Opening one is a step like any other, so it can be undone.
import browser
import json
import storage
import widgets/toasts
import ../rules/effect { Effect, Workable }
import ../rules/export
import ../rules/shelf { Shelf }
import ./editor
import ./playhead
import ./preview
import ./selection

// The largest effect is far smaller than this, so a file that's larger isn't worth reading.
const max_file_size = 1_000_000

live shelf = storage.slot("shelf", Shelf {}, area: :unsent)
pub live replaced = @shelf.value.effects

fn read_effect(text: Str) -> Workable? {
  var effect: Effect = try json.try_decode<Workable>(text)

  // A file that was written by hand may have a clip beyond the end, where nobody could reach it.
  // Bringing that in can add particles, so they're counted again.
  effect.set_seconds(effect.seconds)
  Workable.of(effect)
}

pub fn open(opened: Effect) {
  outgoing = copy editor.current
  @shelf.change(it => it.put(copy outgoing))
  editor.change(effect => effect = copy opened)
  selection.clear()
  playhead.start_over()
  toasts.show("Opened “{opened.name}”. Undo or the Samples menu brings back what was here.")
}

pub action open_file(file: File) {
  queue if running

  text = if Files.size(file) <= max_file_size { await Files.read_text(file) } else { none }
  if read_effect(text else "") is some(effect) { return open(effect) }
  toasts.show("{Files.name(file)} isn't an effect that this editor can open.", kind: :error)
}

pub fn download_effect() { download(json.encode(editor.current), "effect") }

pub fn download_lighter_version() { download(export.lighter_file(preview.pair), "lighter") }

fn download(text: Str, kind: Str) {
  name = if editor.current.name.is_blank() { "Sparkle" } else { editor.current.name.trim() }
  Files.download(File([text], "{name}.{kind}.json"))
}
