// Graphs how many particles are alive on each frame of both versions.
import ../rules/census { Tally }
import ../rules/effect { max_limit }
import ../state/editor
import ../state/playhead
import ../state/preview
import ./chart { Band, percent }
import ./handle { Area, Handle }

pub view Figures() {
  live tally = Tally.of(preview.lighter)

  <dl class="figures">
    <div>
      <dt><i class="swatch original"></i>"Original peak"</dt>
      <dd>{preview.original_census.peak().with_commas()}</dd>
    </div>
    <div>
      <dt><i class="swatch lighter"></i>"Lighter peak"</dt>
      <dd>{preview.lighter_census.peak().with_commas()}</dd>
    </div>
    <div>
      <dt><i class="swatch crowded"></i>"Crowded frames"</dt>
      <dd>{preview.original_census.frames_over(preview.limit)}</dd>
    </div>
    <div><dt>"Particles kept"</dt><dd>"{@tally.percent_kept()}%"</dd></div>
  </dl>
}

pub view Graph() {
  live top = max(preview.original_census.peak() * 23 / 20, 10)

  <div id="graph">
    <Mountains top={@top}/>
    if preview.needed_limit > 0 {
      <div class="needed-line" style.bottom="{percent(preview.needed_limit, @top)}%">
        <span>"Minimums need {preview.needed_limit.with_commas()}"</span>
      </div>
    }
    <div class="limit-line" style.bottom="{percent(min(preview.limit, @top), @top)}%">
      <Handle
        class="limit-tag"
        grip={:limit}
        area={Area { selector: "#graph", up: @top, beyond: max(preview.limit - @top, 0) }}
        label="Limit line"
        amount={preview.limit}
        most={max_limit}
        aria-orientation="vertical"
      >
        "Limit {preview.limit.with_commas()}"
      </Handle>
    </div>
    <Dot counts={preview.original_census.alive} top={@top}/>
    <Dot counts={preview.lighter_census.alive} top={@top}/>
  </div>
}

// This is a view of its own so that it isn't drawn again each time the playhead moves.
view Mountains(top: Int) {
  <svg
    viewBox="0 0 {preview.length} {top}"
    preserveAspectRatio="none"
    role="img"
    aria-label="Particles alive on each frame"
  >
    for span in preview.original_census.spans_over(preview.limit) key span.start {
      <rect class="crowded" x={span.start} width={span.end - span.start} height={top}/>
    }
    <g class="original">
      <Bands bands={chart.bands(preview.original_census, editor.current.emitters)}/>
    </g>
    <g class="lighter">
      <Bands bands={chart.bands(preview.lighter_census, editor.current.emitters)}/>
    </g>
    <polyline points={chart.line(preview.original_census.alive)}/>
  </svg>
}

view Bands(bands: List<Band>) {
  for band in bands { <polygon fill={band.color} points={band.points}/> }
}

// Marks a version's count at the playhead.
view Dot(counts: List<Int>, top: Int) {
  <span
    class="dot"
    style.left="{percent(playhead.frame, preview.length)}%"
    style.bottom="{percent(counts[playhead.frame], top)}%"
  ></span>
}
