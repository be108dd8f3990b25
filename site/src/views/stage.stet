// The two phones, which show the same frame of both versions.
import browser
import icons { Icon }
import ../rules/effect { screen_height, screen_width }
import ../rules/sprite { Sprite }
import ../state/playhead
import ../state/preview
import ../state/selection
import ./backdrop { Backdrop }
import ./paint { paint }
import ./pen { sharpness }
import ./source_mark { SourceMark }
import ./verdict { Verdict }

pub view Stage() {
  var shows_ghosts = false
  live original = preview.original.sprites(playhead.frame)
  live lighter = preview.lighter.sprites(playhead.frame)
  live ghosts = if @shows_ghosts { preview.lighter.ghosts(playhead.frame) } else { List<Sprite>() }

  <section class="stage" aria-label="Preview">
    <Phone id="original" title="Original" sprites={@original} ghosts={[]}>
      view overlay() {
        if selection.emitter is some(emitter) { <SourceMark emitter={emitter}/> }
      }
    </Phone>
    <Phone id="lighter" title="Lighter" sprites={@lighter} ghosts={@ghosts}>
      view tools() {
        <button
          class="small ghost ghosts"
          aria-label="Show removed"
          data-tip="Outline the particles that were removed"
          aria-pressed={@shows_ghosts}
          on.click={@shows_ghosts = not @shows_ghosts}
        >
          <Icon name={icons.ghost}/><span>"Show removed"</span>
        </button>
      }
    </Phone>
    <Verdict/>
  </section>
}

view Phone(
  id: HtmlName,
  title: Str,
  sprites: List<Sprite>,
  ghosts: List<Sprite>,
  tools: view(),
  overlay: view(),
) {
  var canvas: HTMLCanvasElement? = none
  live excess = sprites.size - preview.limit

  task repaint {
    restart on @canvas is none, sprites, ghosts

    if @canvas is some(canvas) { paint(canvas, sprites, ghosts) }
  }

  <figure id={id} class.over={@excess > 0}>
    <figcaption>
      <h2>{title}</h2>
      <span class="alive"><strong>{sprites.size.with_commas()}</strong>" alive"</span>
      tools()
      if @excess > 0 {
        <span class="badge danger">"{@excess.with_commas()} over the limit"</span>
      } else {
        <span class="badge success">"Within the limit"</span>
      }
    </figcaption>
    <div class="phone">
      <div class="screen">
        <Backdrop/>
        <canvas
          width={F64(screen_width) * sharpness}
          height={F64(screen_height) * sharpness}
          role="img"
          aria-label="{title} version, at frame {playhead.frame}"
          on.mount={@canvas = element}
        ></canvas>
        overlay()
      </div>
    </div>
  </figure>
}
