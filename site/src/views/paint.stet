// Paints sprites on a canvas. Each picture starts from a wiped canvas and a fresh pen, so nothing
// is left over from the one before.
import browser
import math { pi, tau }
import ../rules/sprite { Sprite }

// The canvas has this many pixels for each of the game's.
pub const sharpness = 1.5

type Pen = CanvasRenderingContext2D

pub fn paint(canvas: HTMLCanvasElement, sprites: [Sprite], ghosts: [Sprite]) {
  pen = canvas.get_context("2d") else return
  pen.reset()
  pen.line_cap = :round
  for ghost in ghosts { draw_ghost(pen, ghost) }
  for sprite in sprites { draw_sprite(pen, sprite) }
}

// Moves the pen's origin to the sprite.
fn go_to(pen: Pen, sprite: Sprite) {
  (x, y) = (sprite.position.x, sprite.position.y)
  pen.set_transform(sharpness, 0.0, 0.0, sharpness, x * sharpness, y * sharpness)
}

fn draw_ghost(pen: Pen, ghost: Sprite) {
  go_to(pen, ghost)
  pen.global_alpha = 0.7 * ghost.opacity
  pen.stroke_style = "white"
  pen.line_width = 1.0
  circle(pen, max(0.4 * ghost.look.size, 1.5))
  pen.stroke()
}

fn draw_sprite(pen: Pen, sprite: Sprite) {
  go_to(pen, sprite)
  pen.global_alpha = sprite.opacity
  pen.fill_style = sprite.look.color
  pen.stroke_style = sprite.look.color
  radius = sprite.look.size / 2.0
  match sprite.look.shape {
    :coin => draw_coin(pen, radius, sprite.angle)
    :spark => draw_spark(pen, radius, sprite)
    :confetti => draw_confetti(pen, radius, sprite.angle)
    :star => draw_star(pen, radius, sprite.angle)
    :glow => draw_glow(pen, radius, sprite)
    :heart => draw_heart(pen, radius, sprite.angle)
    :bubble => draw_bubble(pen, radius, sprite.opacity)
  }
}

fn circle(pen: Pen, radius: F64) {
  pen.begin_path()
  pen.arc(0, 0, radius, 0, tau)
}

// Squeezing a flat shape makes it look as if it's turning over.
fn tumble(pen: Pen, angle: F64) {
  pen.rotate(0.4 * angle)
  pen.scale(0.18 + 0.82 * (1.3 * angle).cos().abs(), 1.0)
}

fn draw_coin(pen: Pen, radius: F64, angle: F64) {
  tumble(pen, angle)
  circle(pen, radius)
  pen.fill()
  pen.line_width = 0.16 * radius
  pen.stroke_style = "rgb(110 55 0 / 0.6)"
  pen.stroke()
  circle(pen, 0.62 * radius)
  pen.stroke_style = "rgb(255 255 235 / 0.75)"
  pen.stroke()
  pen.fill_style = "rgb(130 65 0 / 0.5)"
  pen.fill_rect(-0.12 * radius, -0.36 * radius, 0.24 * radius, 0.72 * radius)
}

fn draw_spark(pen: Pen, radius: F64, sprite: Sprite) {
  pen.begin_path()
  pen.move_to(sprite.tail.x - sprite.position.x, sprite.tail.y - sprite.position.y)
  pen.line_to(0, 0)
  pen.line_width = radius
  pen.stroke()
  draw_glow(pen, 1.3 * radius, sprite)
}

fn draw_confetti(pen: Pen, radius: F64, angle: F64) {
  tumble(pen, 1.8 * angle)
  pen.fill_rect(-0.6 * radius, -radius, 1.2 * radius, 2.0 * radius)
}

fn draw_star(pen: Pen, radius: F64, angle: F64) {
  pen.begin_path()
  for corner in 0..10 {
    reach = if corner % 2 == 0 { radius } else { 0.45 * radius }
    turn = 0.6 * angle + F64(corner) * pi / 5.0
    pen.line_to(reach * turn.sin(), -reach * turn.cos())
  }

  pen.fill()
}

fn draw_glow(pen: Pen, radius: F64, sprite: Sprite) {
  shimmer = 0.85 + 0.15 * (3.0 * sprite.angle).sin()
  pen.global_alpha = 0.22 * sprite.opacity
  circle(pen, 1.3 * radius * shimmer)
  pen.fill()
  pen.global_alpha = sprite.opacity
  circle(pen, 0.6 * radius * shimmer)
  pen.fill()
  pen.fill_style = "rgb(255 255 255 / 0.85)"
  circle(pen, 0.32 * radius * shimmer)
  pen.fill()
}

fn draw_heart(pen: Pen, radius: F64, angle: F64) {
  pen.rotate(0.35 * angle.sin())
  pen.scale(radius, radius)
  pen.begin_path()
  pen.move_to(0, 0.9)
  pen.bezier_curve_to(-1.7, -0.2, -0.6, -1.4, 0, -0.45)
  pen.bezier_curve_to(0.6, -1.4, 1.7, -0.2, 0, 0.9)
  pen.fill()
}

fn draw_bubble(pen: Pen, radius: F64, opacity: F64) {
  circle(pen, radius)
  pen.line_width = 0.1 * radius
  pen.stroke()
  pen.global_alpha = 0.15 * opacity
  pen.fill()
  pen.global_alpha = 0.8 * opacity
  pen.stroke_style = "white"
  pen.begin_path()
  pen.arc(0, 0, 0.68 * radius, 1.1 * pi, 1.45 * pi)
  pen.stroke()
}
