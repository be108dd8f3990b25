// An emitter's clip on the timeline, with its rate curve and the handles that edit it.
import ../rules/census { Span }
import ../rules/clip { Clip, Key, max_rate }
import ../rules/effect { Emitter }
import ../rules/grips { Grip }
import ../state/history
import ../state/keyframes
import ../state/preview
import ../state/selection
import ./chart { percent }
import ./handle { Area, Handle }

fn highest_rate(clip: Clip) -> Int { clip.keys.map(key => key.rate).max() else 0 }

// The rate at the top of a clip. It doesn't fall during a drag, or the highest keyframe would seem
// stuck there.
fn top_rate(emitter: Emitter) -> Int {
  before = history.committed.emitter(emitter.id) else return max_rate
  max(max(highest_rate(before.clip) * 5 / 4, highest_rate(emitter.clip)), 10)
}

fn add_key_under(event: PointerEvent, clip: Clip) {
  frames = event.x / event.width * F64(clip.end - clip.start)
  keyframes.add(clip.start + frames.round().to_int_clamped(0, clip.end))
}

fn frames_in(span: Span) -> Text {
  last = span.end - 1
  if last == span.start { "frame {last}" } else { "frames {span.start} to {last}" }
}

pub view Lane(emitter: Emitter) {
  live clip = emitter.clip
  live top = top_rate(emitter)
  live area = Area { selector: "#graph", across: preview.length }

  <div class="lane">
    <Handle
      class="clip"
      grip={Grip.emitter(emitter.id, :clip)}
      area={@area}
      label="{emitter.title()} clip"
      amount={@clip.start}
      most={preview.length}
      style.left="{percent(@clip.start, preview.length)}%"
      style.width="{percent(@clip.end - @clip.start, preview.length)}%"
      on.dblclick={add_key_under(event, @clip)}
    >
      <Curve clip={@clip} top={@top}/>
    </Handle>
    <Trimmer emitter={emitter} area={@area} side={:start} frame={@clip.start}/>
    <Trimmer emitter={emitter} area={@area} side={:end} frame={@clip.end}/>
    <div class="keys">
      for position, key in @clip.keys key position {
        if not @clip.start <= key.frame <= @clip.end { continue }
        <Diamond emitter={emitter} position={position} point={key} top={@top}/>
      }
    </div>
    for span in preview.lighter_census.thinned_spans(preview.original_census, emitter.id)
        key span.start {
      <span
        class="thinned"
        style.left="{percent(span.start, preview.length)}%"
        style.width="{percent(span.end - span.start, preview.length)}%"
      ></span>
    }
    for span in preview.short_spans(emitter) key span.start {
      <span
        class="short"
        role="img"
        aria-label="{emitter.title()} is short on {frames_in(span)}"
        style.left="{percent(span.start, preview.length)}%"
        style.width="{percent(span.end - span.start, preview.length)}%"
      ></span>
    }
  </div>
}

table Side | label: Str | part: grips.Part {
  start    | "Start"    | :start
  end      | "End"      | :end
}

view Trimmer(emitter: Emitter, area: Area, side: Side, frame: Int) {
  <Handle
    class="trimmer trimmer-{side.name}"
    grip={Grip.emitter(emitter.id, side.part)}
    area={area}
    label="{side.label} of {emitter.title()}"
    amount={frame}
    most={preview.length}
    style.left="{percent(frame, preview.length)}%"
  />
}

view Diamond(emitter: Emitter, position: Int, point: Key, top: Int) {
  live is_selected = selection.id == emitter.id and selection.key_position == position

  <Handle
    class="keyframe"
    class.chosen={@is_selected}
    class.late={point.frame > preview.length * 9 / 10}
    grip={Grip.emitter(emitter.id, :key(position))}
    area={Area { selector: "#track-{emitter.id} .keys", across: preview.length, up: top }}
    label="Keyframe {position + 1} of {emitter.title()}"
    amount={point.rate}
    most={max_rate}
    aria-valuetext="{point.rate} a second at frame {point.frame}"
    style.left="{percent(point.frame, preview.length)}%"
    style.bottom="{percent(point.rate, top)}%"
  >
    if @is_selected { <span class="rate">"{point.rate}/s"</span> }
  </Handle>
}

view Curve(clip: Clip, top: Int) {
  <svg
    viewBox="{clip.start} 0 {clip.end - clip.start} {top}"
    preserveAspectRatio="none"
    aria-hidden="true"
  >
    <polygon points="{clip.start},0 {chart.rate_line(clip)} {clip.end},0"/>
    <polyline points={chart.rate_line(clip)}/>
  </svg>
}
