// Small controls that several parts of the page use. Those with `on.adjust` report to the editor
// themselves, so that handler only has to `adjust` the effect.
import icons { Icon }
import widgets/range_slider { Range }
import ../rules/bounds { Bounds }
import ../state/editor

pub view IconButton(label: Str, icon: icons.Drawing, keys: Str? = none, ...button) {
  <button
    type="button"
    class="ghost icon"
    aria-label={label}
    data-tip={label}
    data-tip-keys={keys}
    ...
  >
    <Icon name={icon}/>
  </button>
}

// Typing a number makes one change to the effect, and one that's out of range stops at the end.
pub view NumberField(label: Str, amount: Int, bounds: Bounds, on.adjust: Int) {
  <input
    type="number"
    aria-label={label}
    min={bounds.least}
    max={bounds.most}
    value={amount}
    on.change={
      on.adjust(value.clamp(bounds.least, bounds.most))
      editor.report(:value_chosen)
    }
  />
}

// A whole drag of the thumb makes one change to the effect. If its last value was refused or its
// touch was interrupted, the browser may send no change event, so it reports the pointer too.
pub view Slider(label: Str, amount: Int, bounds: Bounds, on.adjust: Int) {
  <input
    type="range"
    aria-label="{label} slider"
    min={bounds.least}
    max={bounds.most}
    value={amount}
    on.input={on.adjust(value)}
    on.change={editor.report(:value_chosen)}
    on.pointerup={editor.report(:pointer_gone)}
    on.pointercancel={editor.report(:pointer_gone)}
  />
}

// A row of the inspector, with a slider to explore by and a number to be exact with.
pub view Setting(label: Str, amount: Int, bounds: Bounds, unit: Str? = none, on.adjust: Int) {
  <div class="setting">
    <span>{label}</span>
    <Slider label={label} amount={amount} bounds={bounds} on.adjust={on.adjust(value)}/>
    <NumberField label={label} amount={amount} bounds={bounds} on.adjust={on.adjust(value)}/>
    if unit is some(symbol) { <span class="muted">{symbol}</span> }
  </div>
}

// A row of the inspector for something that differs from one particle to the next. An end
// that's typed past the other takes it along.
pub view RangeSetting(
  label: Str,
  low: Int,
  high: Int,
  bounds: Bounds,
  unit: Str,
  on.adjust: Range,
) {
  var range = Range { low, high }

  task follow_the_effect {
    restart on low, high

    @range = Range { low, high }
  }

  <div class="setting range">
    <span>{label}</span>
    <range_slider.Slider
      aria-label={label}
      low_label="Least {label.lower_ascii()}"
      high_label="Most {label.lower_ascii()}"
      min={bounds.least}
      max={bounds.most}
      value={edit @range}
      on.input={on.adjust(@range)}
      on.change={editor.report(:value_chosen)}
      on.pointercancel={editor.report(:pointer_gone)}
    />
    <div class="ends">
      <NumberField
        label="Least {label.lower_ascii()}, in {unit}"
        amount={low}
        bounds={bounds}
        on.adjust={on.adjust(Range { low: value, high: max(high, value) })}
      />
      "to"
      <NumberField
        label="Most {label.lower_ascii()}, in {unit}"
        amount={high}
        bounds={bounds}
        on.adjust={on.adjust(Range { low: min(low, value), high: value })}
      />
      <span class="unit">{unit}</span>
    </div>
  </div>
}
