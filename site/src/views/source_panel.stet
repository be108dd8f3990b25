// Where the selected emitter's particles start, and which way they go.
import icons { Icon }
import ../rules/effect { Seed, Source, screen_height, screen_width }
import ../state/selection
import ./controls { Setting }

fn adjust(make_change: fn(edit Source)) { selection.adjust(it => make_change(edit it.source)) }

fn shuffle() {
  seed = Random.below(1_000_000)
  selection.change(it => it.seed = seed)
}

pub view SourcePanel(source: Source) {
  <Setting
    label="Across"
    amount={source.x}
    least={0}
    most={screen_width}
    on.adjust={adjust(it => it.x = value)}
  />
  <Setting
    label="Down"
    amount={source.y}
    least={0}
    most={screen_height}
    on.adjust={adjust(it => it.y = value)}
  />
  <Setting
    label="Width"
    amount={source.width}
    least={0}
    most={screen_width}
    on.adjust={adjust(it => it.width = value)}
  />
  <Setting
    label="Height"
    amount={source.height}
    least={0}
    most={screen_height}
    on.adjust={adjust(it => it.height = value)}
  />
  <p class="hint">
    "Particles start in this box, on a screen of 640 by 360 pixels. "
    "You can drag its pin on the original phone."
  </p>
  <Setting
    label="Direction"
    amount={source.direction}
    least={-180}
    most={180}
    on.adjust={adjust(it => it.direction = value)}
  />
  <Setting
    label="Spread"
    amount={source.spread}
    least={0}
    most={360}
    on.adjust={adjust(it => it.spread = value)}
  />
  <p class="hint">"These are degrees. 0 is up, and 90 is to the right."</p>
  <button on.click={shuffle()}><Icon name={icons.dices}/>"Shuffle the paths"</button>
}
