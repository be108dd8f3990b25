// Changes the effect's length, and says so if that costs a clip anything.
import widgets/toasts
import ../rules/effect { Seconds }
import ./editor
import ./history

fn has_the_draft_changed_a_clip() -> Bool { editor.current.emitters != history.committed.emitters }

// A held key may pass through several lengths in one step, which gets one notice.
pub fn adjust(seconds: Seconds) {
  has_had_its_notice = has_the_draft_changed_a_clip()
  editor.adjust(it => it.set_seconds(seconds))
  if has_the_draft_changed_a_clip() and not has_had_its_notice {
    toasts.show(
      "The shorter length trimmed or moved a clip. Undo brings it back.",
      kind: :warning,
      duration: 10s,
    )
  }
}
