// An emitter's clip on the timeline, with its rate curve and the handles that edit it.
import ../rules/clip { Clip }
import ../rules/effect { Emitter }
import ../rules/grips { Grip }
import ../state/preview
import ./chart { percent }
import ./handle { Area, Handle }

pub view Lane(emitter: Emitter) {
  live clip = emitter.clip
  live area = Area { selector: "#graph", across: preview.length }

  <div class="lane">
    <Handle
      class="clip"
      grip={Grip.emitter(emitter.id, :clip)}
      area={@area}
      label="{emitter.title()} clip"
      amount={@clip.start}
      most={preview.length}
      style.left="{percent(@clip.start, preview.length)}%"
      style.width="{percent(@clip.end - @clip.start, preview.length)}%"
    >
      <Curve clip={@clip} top={@clip.keys.map(key => key.rate).max() else 0}/>
    </Handle>
    <Trimmer emitter={emitter} area={@area} side={:start} frame={@clip.start}/>
    <Trimmer emitter={emitter} area={@area} side={:end} frame={@clip.end}/>
    for span in preview.lighter_census.thinned_spans(preview.original_census, emitter.id)
        key span.start {
      <span
        class="thinned"
        style.left="{percent(span.start, preview.length)}%"
        style.width="{percent(span.end - span.start, preview.length)}%"
      ></span>
    }
  </div>
}

table Side | label: Str | part: grips.Part {
  start    | "Start"    | :start
  end      | "End"      | :end
}

view Trimmer(emitter: Emitter, area: Area, side: Side, frame: Int) {
  <Handle
    class="trimmer trimmer-{side.name}"
    grip={Grip.emitter(emitter.id, side.part)}
    area={area}
    label="{side.label} of {emitter.title()}"
    amount={frame}
    most={preview.length}
    style.left="{percent(frame, preview.length)}%"
  />
}

view Curve(clip: Clip, top: Int) {
  <svg
    viewBox="{clip.start} 0 {clip.end - clip.start} {max(top, 1)}"
    preserveAspectRatio="none"
    aria-hidden="true"
  >
    <polygon points="{clip.start},0 {chart.rate_line(clip)} {clip.end},0"/>
    <polyline points={chart.rate_line(clip)}/>
  </svg>
}
