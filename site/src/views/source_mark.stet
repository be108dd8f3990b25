// Shows where the selected emitter is on the game's screen, and lets it be dragged about.
import ../rules/effect { Emitter, Source, screen_height, screen_width }
import ../rules/grips { Grip }
import ../state/selection
import ./chart { percent }
import ./handle { Area, Handle }

const ray_length = 44.0

// The end of a short line from the source, at this many degrees clockwise from straight up.
fn ray(source: Source, degrees: F64) -> Text {
  x = F64(source.x) + ray_length * degrees.to_radians().sin()
  y = F64(source.y) - ray_length * degrees.to_radians().cos()
  "{x.to_fixed(1)} {y.to_fixed(1)}"
}

// A slice of pie that covers the directions that particles can leave in. An SVG arc can't be a
// whole circle, so it's drawn in two halves.
fn wedge(source: Source) -> Text {
  (middle, half) = (F64(source.direction), F64(source.spread) / 2.0)
  arc = "A{ray_length} {ray_length} 0 0 1"
  rim =
    "{ray(source, middle - half)} {arc} {ray(source, middle)} {arc} {ray(source, middle + half)}"
  if source.spread == 360 { "M{rim}" } else { "M{source.x} {source.y} L{rim} Z" }
}

pub view SourceMark(emitter: Emitter) {
  live source = emitter.source

  <div
    class="source-mark"
    class.is-being-edited={selection.topic == :source}
    style.--hue={emitter.spray.palette.main}
  >
    <svg viewBox="0 0 {screen_width} {screen_height}" aria-hidden="true">
      <rect
        x={@source.x - @source.width / 2}
        y={@source.y - @source.height / 2}
        width={max(@source.width, 1)}
        height={max(@source.height, 1)}
      />
      <path d={wedge(@source)}/>
    </svg>
    <Handle
      class="pin"
      grip={Grip.emitter(emitter.id, :source)}
      area={Area { selector: ".source-mark", across: screen_width, up: screen_height }}
      label="Source of {emitter.title()}"
      amount={@source.x}
      most={screen_width}
      aria-valuetext="{@source.x} across and {@source.y} down"
      data-tip="Drag to move {emitter.title()}"
      style.left="{percent(@source.x, screen_width)}%"
      style.top="{percent(@source.y, screen_height)}%"
    />
  </div>
}
