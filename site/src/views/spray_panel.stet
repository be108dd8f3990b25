// How one generation of the selected emitter's particles looks and moves.
import icons { Icon }
import ../rules/effect { Emitter }
import ../rules/spray {
  Lives, Palette, Shape, Speeds, Spray, diameter_bounds, drag_bounds, gravity_bounds, life_bounds,
  speed_bounds, sway_bounds,
}
import ../state/selection
import ./controls { RangeSetting, Setting }

table icon_for(shape: Shape) -> icons.Drawing {
  :coin     => icons.coins
  :spark    => icons.zap
  :confetti => icons.party_popper
  :star     => icons.star
  :glow     => icons.sun
  :heart    => icons.heart
  :bubble   => icons.bubbles
}

fn apply(edit emitter: Emitter, generation: Int, make_change: fn(edit Spray)) {
  if edit emitter.spray_of(generation) is some(found) { make_change(edit found) }
}

pub view SprayPanel(spray: Spray, generation: Int, has_own_color: Bool = true) {
  fn adjust(make_change: fn(edit Spray)) {
    selection.adjust(it => apply(edit it, generation, make_change))
  }

  fn change(make_change: fn(edit Spray)) {
    selection.change(it => apply(edit it, generation, make_change))
  }

  <div class="choices" role="group" aria-label="Shape">
    for shape in Shape.all {
      <button
        class="ghost"
        aria-label={shape.label}
        data-tip={shape.label}
        aria-pressed={shape == spray.shape}
        on.click={change(it => it.shape = shape)}
      >
        <Icon name={icon_for(shape)}/>
      </button>
    }
  </div>
  if has_own_color {
    <Palettes chosen={spray.palette} on.pick={change(it => it.palette = value)}/>
  }
  <Setting
    label="Size"
    amount={spray.size}
    bounds={diameter_bounds}
    on.adjust={adjust(it => it.size = value)}
  />
  <RangeSetting
    label="Life"
    low={spray.life.low}
    high={spray.life.high}
    bounds={life_bounds}
    unit="frames"
    on.adjust={adjust(it => it.life = Lives { low: value.low, high: value.high })}
  />
  <RangeSetting
    label="Speed"
    low={spray.speed.low}
    high={spray.speed.high}
    bounds={speed_bounds}
    unit="pixels a second"
    on.adjust={adjust(it => it.speed = Speeds { low: value.low, high: value.high })}
  />
  <Setting
    label="Gravity"
    amount={spray.gravity}
    bounds={gravity_bounds}
    on.adjust={adjust(it => it.gravity = value)}
  />
  <Setting
    label="Drag"
    amount={spray.drag}
    bounds={drag_bounds}
    on.adjust={adjust(it => it.drag = value)}
  />
  <Setting
    label="Sway"
    amount={spray.sway}
    bounds={sway_bounds}
    on.adjust={adjust(it => it.sway = value)}
  />
  if generation == 0 {
    <p class="hint">"A shorter life is often the cheapest way to ease a crowd."</p>
  }
}

view Palettes(chosen: Palette, on.pick: Palette) {
  <div class="choices" role="group" aria-label="Colors">
    for palette in Palette.all {
      <button
        class="ghost"
        aria-label={palette.label}
        data-tip={palette.label}
        aria-pressed={palette == chosen}
        on.click={on.pick(palette)}
      >
        <span class="palette-dot">
          for color in palette.colors() { <i style.background-color={color}></i> }
        </span>
      </button>
    }
  </div>
}
