// The buttons that move the playhead, and its position.
import icons { Icon }
import ../rules/flight { seconds_in }
import ../state/playhead { Pace }
import ../state/preview
import ./controls { IconButton }

pub view Transport() {
  live is_paused = playhead.motion == :paused

  <div class="transport" role="group" aria-label="Playback">
    <IconButton
      label="First frame"
      icon={icons.chevron_first}
      keys="Home"
      on.click={playhead.seek(0)}
    />
    <IconButton
      label="Previous frame"
      icon={icons.chevron_left}
      keys="←"
      on.click={playhead.step(-1)}
    />
    <IconButton
      label="Play backward"
      icon={icons.rewind}
      keys="J"
      aria-pressed={playhead.motion == :backward}
      on.click={playhead.toggle(:backward)}
    />
    <button
      class="primary icon play"
      aria-label={if @is_paused { "Play" } else { "Pause" }}
      on.click={playhead.play_or_pause()}
    >
      <Icon name={if @is_paused { icons.play } else { icons.pause }}/>
    </button>
    <IconButton label="Next frame" icon={icons.chevron_right} keys="→" on.click={playhead.step(1)}/>
    <IconButton
      label="Busiest frame"
      icon={icons.flame}
      keys="B"
      on.click={playhead.seek(preview.original_census.busiest_frame())}
    />
    <label>
      <span aria-hidden="true">"Frame"</span>
      <input
        aria-label="Frame"
        type="number"
        min="0"
        max={preview.length - 1}
        value={playhead.frame}
        on.focus={playhead.pause()}
        on.change={playhead.seek(value)}
      />
    </label>
    <span id="time" class="muted">"{seconds_in(playhead.frame).to_fixed(2)} s"</span>
    <select aria-label="Playback speed" value={playhead.pace} on.change={playhead.set_pace(value)}>
      for pace in Pace.all { <option value={pace.name}>{pace.label}</option> }
    </select>
  </div>
}
