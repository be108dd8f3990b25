// What the selected emitter's particles turn into when they die.
import icons { Icon }
import ../rules/effect { Burst, Emitter, burst_size_bounds, family_size, max_bursts }
import ../rules/presets { burst_from }
import ../state/selection
import ./controls { IconButton, Setting }
import ./spray_panel { SprayPanel }

fn add_burst(edit emitter: Emitter) {
  if emitter.bursts.size == max_bursts { return }
  burst = burst_from(emitter.spray_of(emitter.bursts.size) else return)
  emitter.bursts.push(burst)
}

pub view BurstsPanel(bursts: List<Burst>, has_no_duds: Bool) {
  <p class="hint">
    if bursts.is_empty() {
      "These particles just fade away. Each could die into a smaller burst instead."
    } else {
      "Each particle leads to {family_size(bursts) - 1} more. "
      "If it's thinned out, they all go with it."
    }
  </p>
  if not bursts.is_empty() { <NoDuds is_on={has_no_duds}/> }
  for position, burst in bursts key position { <BurstSettings burst={burst} position={position}/> }
  if bursts.size < max_bursts {
    <button on.click={selection.change(it => add_burst(edit it))}>
      <Icon name={icons.sparkles}/>
      if bursts.is_empty() { "Burst on death" } else { "Make those burst too" }
    </button>
  }
}

view NoDuds(is_on: Bool) {
  <label>
    <input
      type="checkbox"
      role="switch"
      aria-describedby="no-duds-hint"
      checked={is_on}
      on.change={selection.change(it => it.has_no_duds = checked)}
    />
    "No duds"
  </label>
  <p id="no-duds-hint" class="hint">"Leaves out a particle if none of its first burst has room."</p>
}

view BurstSettings(burst: Burst, position: Int) {
  live title = if position == 0 { "first burst" } else { "second burst" }

  <section id="burst-{position + 1}" class="settings" aria-label="The {@title}">
    <header>
      <h3>"The {@title}"</h3>
      <IconButton
        label="Remove the {@title}"
        icon={icons.x}
        on.click={selection.change(it => it.bursts.truncate(position))}
      />
    </header>
    <Setting
      label="Count"
      amount={burst.count}
      bounds={burst_size_bounds}
      on.adjust={selection.adjust(it => it.bursts[position].count = value)}
    />
    <label>
      <input
        type="checkbox"
        role="switch"
        checked={burst.keeps_color}
        on.change={selection.change(it => it.bursts[position].keeps_color = checked)}
      />
      "Keep the parent's color"
    </label>
    <SprayPanel
      spray={burst.spray}
      generation={position + 1}
      has_own_color={not burst.keeps_color}
    />
  </section>
}
