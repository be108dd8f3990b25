// Where the selected emitter's particles start, and which way they go.
import icons { Icon }
import ../rules/effect {
  Source, across_bounds, direction_bounds, down_bounds, screen_height, screen_width, spread_bounds,
}
import ../state/emitters
import ../state/selection
import ./controls { Setting }

fn adjust(make_change: fn(edit Source)) { selection.adjust(it => make_change(edit it.source)) }

pub view SourcePanel(source: Source) {
  <Setting
    label="Across"
    amount={source.x}
    bounds={across_bounds}
    on.adjust={adjust(it => it.x = value)}
  />
  <Setting
    label="Down"
    amount={source.y}
    bounds={down_bounds}
    on.adjust={adjust(it => it.y = value)}
  />
  <Setting
    label="Width"
    amount={source.width}
    bounds={across_bounds}
    on.adjust={adjust(it => it.width = value)}
  />
  <Setting
    label="Height"
    amount={source.height}
    bounds={down_bounds}
    on.adjust={adjust(it => it.height = value)}
  />
  <p class="hint">
    "Particles start in this box, on a screen of {screen_width} by {screen_height} pixels. "
    "You can drag its pin on the original phone."
  </p>
  <Setting
    label="Direction"
    amount={source.direction}
    bounds={direction_bounds}
    on.adjust={adjust(it => it.direction = value)}
  />
  <Setting
    label="Spread"
    amount={source.spread}
    bounds={spread_bounds}
    on.adjust={adjust(it => it.spread = value)}
  />
  <p class="hint">"These are degrees. 0 is up, and 90 is to the right."</p>
  <button on.click={emitters.shuffle_selected()}>
    <Icon name={icons.dices}/>"Shuffle the paths"
  </button>
}
