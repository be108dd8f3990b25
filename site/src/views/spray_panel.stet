// How one generation of the selected emitter's particles looks and moves.
import icons { Icon }
import ../rules/spray { Lives, Palette, Shape, Speeds, Spray, max_life }
import ../state/editor
import ../state/selection
import ./controls { RangeSetting, Setting }

table icon_for(shape: Shape) -> icons.Drawing {
  :coin     => icons.coins
  :spark    => icons.zap
  :confetti => icons.party_popper
  :star     => icons.star
  :glow     => icons.sun
  :heart    => icons.heart
  :bubble   => icons.bubbles
}

pub view SprayPanel(spray: Spray, generation: Int, has_own_color: Bool = true) {
  fn adjust(make_change: fn(edit Spray)) {
    selection.adjust(it => if edit it.spray_of(generation) is some(found) {
      make_change(edit found)
    })
  }

  fn pick(make_change: fn(edit Spray)) {
    adjust(make_change)
    editor.commit()
  }

  <div class="choices" role="group" aria-label="Shape">
    for shape in Shape.all {
      <button
        class="ghost"
        aria-label={shape.label}
        data-tip={shape.label}
        aria-pressed={shape == spray.shape}
        on.click={pick(it => it.shape = shape)}
      >
        <Icon name={icon_for(shape)}/>
      </button>
    }
  </div>
  if has_own_color {
    <Palettes chosen={spray.palette} on.pick={pick(it => it.palette = value)}/>
  }
  <Setting
    label="Size"
    amount={spray.size}
    least={2}
    most={40}
    on.adjust={adjust(it => it.size = value)}
  />
  <RangeSetting
    label="Life"
    low={spray.life.low}
    high={spray.life.high}
    least={1}
    most={max_life}
    unit="frames"
    on.adjust={adjust(it => it.life = Lives { low: value.low, high: value.high })}
  />
  <RangeSetting
    label="Speed"
    low={spray.speed.low}
    high={spray.speed.high}
    least={0}
    most={900}
    unit="pixels a second"
    on.adjust={adjust(it => it.speed = Speeds { low: value.low, high: value.high })}
  />
  <Setting
    label="Gravity"
    amount={spray.gravity}
    least={-400}
    most={1200}
    on.adjust={adjust(it => it.gravity = value)}
  />
  <Setting
    label="Drag"
    amount={spray.drag}
    least={0}
    most={80}
    on.adjust={adjust(it => it.drag = value)}
  />
  <Setting
    label="Sway"
    amount={spray.sway}
    least={0}
    most={40}
    on.adjust={adjust(it => it.sway = value)}
  />
  if generation == 0 {
    <p class="hint">"A shorter life is often the cheapest way to ease a crowd."</p>
  }
}

view Palettes(chosen: Palette, on.pick: Palette) {
  <div class="choices" role="group" aria-label="Colors">
    for palette in Palette.all {
      <button
        class="ghost"
        aria-label={palette.label}
        data-tip={palette.label}
        aria-pressed={palette == chosen}
        on.click={on.pick(palette)}
      >
        <span class="palette-dot">
          for color in palette.colors() { <i style.background-color={color}></i> }
        </span>
      </button>
    }
  </div>
}
