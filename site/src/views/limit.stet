// Sets the most particles that the lighter version may have alive at once.
import ../rules/bounds { Bounds }
import ../rules/effect { Limit, limit_bounds, max_limit }
import ../state/editor
import ../state/preview
import ./controls { NumberField, Slider }

fn set_limit(limit: Limit) { editor.adjust(effect => effect.limit = limit) }

pub view LimitControl() {
  // Any limit above the peak gives the same result, so the slider ends just past it.
  live slider_end = min((preview.original_census.peak() / 100 + 1) * 100, max_limit)

  <div class="limit">
    <strong>"Particle limit"</strong>
    <Slider
      label="Particle limit"
      amount={preview.limit}
      bounds={Bounds { ..limit_bounds, most: @slider_end }}
      on.adjust={set_limit(value)}
    />
    <NumberField
      label="Particle limit"
      amount={preview.limit}
      bounds={limit_bounds}
      on.adjust={set_limit(value)}
    />
  </div>
}
