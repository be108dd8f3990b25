// Explains the page, and lists its keys.
import widgets/dialog
import widgets/shortcuts
import ../state/commands

pub view Help(on.close) {
  <dialog.Dialog class="help" aria-label="How it works" on.close={on.close()}>
    <div class="sides">
      <div tabindex="-1" autofocus>
        <h2>"How it works"</h2>
        <h3>"Build an effect"</h3>
        <p>
          "Each track is an emitter. Drag its clip to move it, or an end to trim it. The diamonds "
          "are keyframes of its rate, and a double click adds one. Under Bursts, its particles can "
          "die into smaller ones."
        </p>
        <h3>"Find the crowds"</h3>
        <p>
          "The graph stacks up what's alive on each frame, with the most important emitter at the "
          "bottom. Drag across it to scrub, in either direction."
        </p>
        <h3>"Fit the budget"</h3>
        <p>
          "The lighter version removes particles until no frame is over the limit, starting with "
          "the least important. Each goes for its whole life, with everything that it would have "
          "spawned, and the rest keep their paths. Red dashes under a clip show when some of its "
          "particles are missing. Under Bursts, “No duds” also removes a rocket that would lose "
          "all of its sparks."
        </p>
        <h3>"Keep a little of everything"</h3>
        <p>
          "“Keep at least” holds a share of an emitter's particles on every frame, ahead of any "
          "importance. The graph marks the limit that these minimums need. Below it, yellow teeth "
          "over a clip show when that emitter is short."
        </p>
      </div>
      <div>
        <h2>"Keys"</h2>
        <shortcuts.Sheet commands={commands.all}/>
        <p class="hint">
          "Enter on a track's name selects it, and Tab then stops on its clip and keyframes. "
          "While a clip, a keyframe or a pin has the focus, the arrow keys move that."
        </p>
      </div>
    </div>
    <footer><button on.click={on.close()}>"Close"</button></footer>
  </dialog.Dialog>
}
