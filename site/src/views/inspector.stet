// The panel that edits the selected emitter.
import icons
import widgets/tabs
import ../rules/effect { Emitter, Importance, importance_bounds, max_name_length, percent_bounds }
import ../state/emitters
import ../state/playhead
import ../state/preview
import ../state/selection { Topic }
import ./bursts_panel { BurstsPanel }
import ./controls { IconButton, Setting }
import ./source_panel { SourcePanel }
import ./spray_panel { SprayPanel }
import ./timing_panel { TimingPanel }

pub view Inspector() {
  <aside class="inspector" aria-label="Selected emitter">
    if selection.emitter is some(emitter) {
      <div class="contents" key={emitter.id} style.--hue={emitter.spray.palette.main}>
        <Heading emitter={emitter}/>
        <ImportancePicker chosen={emitter.importance}/>
        <Minimum emitter={emitter}/>
        <tabs.Tabs
          id="topics"
          aria-label="Settings"
          items={Topic.all}
          selected={selection.topic}
          on.select={selection.choose_topic(value)}
        >
          view label(item) { {item.label} }
        </tabs.Tabs>
        <tabs.Panel id="topics" class="settings">
          match selection.topic {
            :timing => <TimingPanel clip={emitter.clip}/>
            :source => <SourcePanel source={emitter.source}/>
            :particle => <SprayPanel spray={emitter.spray} generation={0}/>
            :bursts => <BurstsPanel bursts={emitter.bursts} has_no_duds={emitter.has_no_duds}/>
          }
        </tabs.Panel>
      </div>
    } else {
      <p class="empty">"Add an emitter, and its settings will be here."</p>
    }
  </aside>
}

view Heading(emitter: Emitter) {
  <div class="heading">
    <input
      aria-label="Emitter name"
      maxlength={max_name_length}
      value={emitter.name}
      on.change={selection.change(it => it.name = copy value)}
    />
    <IconButton
      label="Duplicate emitter"
      icon={icons.copy_icon}
      disabled={emitters.is_full}
      on.click={emitters.duplicate_selected()}
    />
    <IconButton label="Delete emitter" icon={icons.trash_2} on.click={emitters.remove_selected()}/>
  </div>
}

view ImportancePicker(chosen: Importance) {
  <div class="settings">
    <div class="importance">
      <strong>"Importance"</strong>
      <div class="segmented" role="group" aria-label="Importance">
        for level in importance_bounds.least..=importance_bounds.most {
          <button
            aria-label="Importance {level}"
            aria-pressed={level == chosen}
            on.click={selection.change(it => it.importance = level)}
          >
            "{level}"
          </button>
        }
      </div>
    </div>
    <p class="hint">
      "In a crowd, {importance_bounds.least} is thinned first and {importance_bounds.most} last. "
      "Equals share."
    </p>
  </div>
}

view Minimum(emitter: Emitter) {
  live lowest = preview.lowest_share(emitter.id)
  live is_short = not preview.short_spans(emitter).is_empty()

  <div class="minimum settings">
    <Setting
      label="Keep at least"
      amount={emitter.minimum}
      bounds={percent_bounds}
      unit="%"
      on.adjust={selection.adjust(it => it.minimum = value)}
    />
    <div class="lowest">
      if @lowest is some(share) {
        <p class="hint" class.is-short={@is_short}>"Lowest share: {share.percent}%"</p>
        <button class="small" on.click={playhead.seek(share.frame)}>
          "Go to frame {share.frame}"
        </button>
      } else {
        <p class="hint">"It has no particles, so it needs nothing."</p>
      }
    </div>
  </div>
}
