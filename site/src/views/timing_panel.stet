// The selected emitter's clip and keyframes, as exact numbers.
import icons { Icon }
import ../rules/bounds { Bounds }
import ../rules/clip { Clip, Key, rate_bounds }
import ../state/keyframes
import ../state/playhead
import ../state/preview
import ../state/selection
import ./controls { IconButton, NumberField, Setting }

pub view TimingPanel(clip: Clip) {
  live timeline = Bounds { least: 0, most: preview.length }

  <Setting
    label="Starts at"
    amount={clip.start}
    bounds={@timeline}
    on.adjust={selection.adjust(it => it.clip.trim_start(value))}
  />
  <Setting
    label="Ends at"
    amount={clip.end}
    bounds={@timeline}
    on.adjust={selection.adjust(it => it.clip.trim_end(value, preview.length))}
  />
  <p class="hint">
    "These are frames, at 60 a second. Trimming never changes the particles that are left."
  </p>
  <h3>"Rate keyframes"</h3>
  for position, key in clip.keys key position {
    <KeyRow
      position={position}
      point={key}
      is_trimmed={not clip.start <= key.frame <= clip.end}
      is_alone={clip.keys.size == 1}
    />
  }
  <button on.click={keyframes.add(playhead.frame)}>
    <Icon name={icons.diamond_plus}/>"Add a keyframe at the playhead"
  </button>
  <p class="hint">
    "You can also double-click a clip to add a keyframe, and then drag it along, up or down."
  </p>
}

view KeyRow(position: Int, point: Key, is_trimmed: Bool, is_alone: Bool) {
  fn move_to(frame: Int, rate: Int) {
    selection.adjust(it => it.clip.move_key(position, frame, rate))
  }

  <div class="key" class.chosen={selection.key_position == position} class.trimmed={is_trimmed}>
    <i></i>
    <NumberField
      label="Rate of keyframe {position + 1}"
      amount={point.rate}
      bounds={rate_bounds}
      on.adjust={move_to(point.frame, value)}
    />
    <span>"a second, at"</span>
    <NumberField
      label="Frame of keyframe {position + 1}"
      amount={point.frame}
      bounds={Bounds { least: min(point.frame, 0), most: max(point.frame, preview.length) }}
      on.adjust={move_to(value, point.rate)}
    />
    <IconButton
      label="Remove keyframe {position + 1}"
      icon={icons.x}
      disabled={is_alone}
      on.click={keyframes.remove(position)}
    />
  </div>
}
