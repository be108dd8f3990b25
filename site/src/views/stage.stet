// The two phones, which show the same frame of both versions.
import browser
import ../rules/effect { screen_height, screen_width }
import ../rules/sprite { Sprite }
import ../state/playhead
import ../state/preview
import ./backdrop { Backdrop }
import ./paint { paint, sharpness }

pub view Stage() {
  live original = preview.original.sprites(playhead.frame)
  live lighter = preview.lighter.sprites(playhead.frame)

  <section class="stage" aria-label="Preview">
    <Phone id="original" title="Original" sprites={@original} ghosts={[]}/>
    <Phone id="lighter" title="Lighter" sprites={@lighter} ghosts={[]}/>
  </section>
}

view Phone(id: HtmlName, title: Str, sprites: List<Sprite>, ghosts: List<Sprite>) {
  var canvas: HTMLCanvasElement? = none
  live excess = sprites.size - preview.limit

  task repaint {
    restart on @canvas is none, sprites, ghosts

    if @canvas is some(canvas) { paint(canvas, sprites, ghosts) }
  }

  <figure id={id} class.over={@excess > 0}>
    <figcaption>
      <h2>{title}</h2>
      <span class="alive"><strong>{sprites.size.with_commas()}</strong>" alive"</span>
      if @excess > 0 {
        <span class="badge danger">"{@excess.with_commas()} over the limit"</span>
      } else {
        <span class="badge success">"Within the limit"</span>
      }
    </figcaption>
    <div class="phone">
      <div class="screen">
        <Backdrop/>
        <canvas
          width={F64(screen_width) * sharpness}
          height={F64(screen_height) * sharpness}
          role="img"
          aria-label="{title} version, at frame {playhead.frame}"
          on.mount={@canvas = element}
        ></canvas>
      </div>
    </div>
  </figure>
}
