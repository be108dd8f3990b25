// Reports what thinning took from each emitter, and offers the lighter version as a file.
import fields { Fields }
import icons { Icon }
import extra/data_table
import widgets/dialog
import ../rules/census { Tally }
import ../rules/effect { Emitter }
import ../state/editor
import ../state/files
import ../state/preview
import ./verdict { Shortage }

data Row is Fields {
  id: Int,
  name: Text,
  importance: Int,
  minimum: Int,
  lowest_share: Int?,
  kept: Int,
  crowded_out: Int,
  orphaned: Int,
}

fn row_for(emitter: Emitter) -> Row {
  Tally { kept, crowded_out, orphaned } = Tally.of(preview.lighter, emitter: emitter.id)
  Row {
    id: emitter.id,
    name: emitter.title(),
    importance: emitter.importance,
    minimum: emitter.minimum,
    lowest_share: preview.lowest_share(emitter.id)?.percent,
    kept,
    crowded_out,
    orphaned,
  }
}

pub view ExportDialog(on.close) {
  live tally = Tally.of(preview.lighter)

  <dialog.Dialog class="export" aria-label="Export the lighter version" on.close={on.close()}>
    <h2>"Export the lighter version"</h2>
    <p id="export-summary">
      "It keeps {@tally.kept.with_commas()} of {@tally.total().with_commas()} particles, "
      "and peaks at {preview.lighter_census.peak().with_commas()} alive where the original has "
      "{preview.original_census.peak().with_commas()}."
    </p>
    <Report/>
    <p class="hint">
      "The file lists each particle's birth, death and flight, for a game to play. "
      "To go on editing elsewhere, use Save instead."
    </p>
    // On a phone the dialog opens scrolled to its buttons, so this is beside them.
    if not preview.short_emitters.is_empty() {
      <div id="export-warning" class="alert warning" role="alert"><p><Shortage/></p></div>
    }
    <footer>
      <button on.click={on.close()}>"Close"</button>
      <button class="primary" autofocus on.click={files.download_lighter_version()}>
        <Icon name={icons.download}/>"Download JSON"
      </button>
    </footer>
  </dialog.Dialog>
}

view Report() {
  live rows = editor.current.emitters.filter(it => not it.is_muted).map(it => row_for(it))
  live columns = [
    data_table.column("name", "Emitter"),
    data_table.column("importance", "Importance", numeric: true),
    data_table.column("minimum", "Minimum", numeric: true),
    data_table.column("lowest_share", "Lowest share", numeric: true),
    data_table.column("kept", "Kept", numeric: true),
    data_table.column("crowded_out", "Crowded out", numeric: true),
    data_table.column("orphaned", "Lost with a parent", width: 160, numeric: true),
  ]
  live report = data_table.table(
    @rows,
    row => "{row.id}",
    @columns,
    default_sort: "-importance",
    is_paged: false,
  )

  <data_table.Table table={@report} label="What thinning took" empty="No emitter is playing.">
    view cell(row, field) {
      match field {
        "minimum" => "{row.minimum}%"
        "lowest_share" => if row.lowest_share is some(percent) {
          "{percent}%"
        } else {
          "No particles"
        }
        else => "{@report.cell_text(row, field)}"
      }
    }
  </data_table.Table>
}
