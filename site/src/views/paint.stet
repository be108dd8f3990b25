// Paints sprites on a canvas. Each gets a pen of its own, so it looks the same whatever was drawn
// before it.
import browser
import math { pi, tau }
import ../rules/sprite { Sprite }
import ./pen { Pen, Sheet }

pub fn paint(canvas: HTMLCanvasElement, sprites: [Sprite], ghosts: [Sprite]) {
  sheet = Sheet.wiped(canvas) else return
  for ghost in ghosts { draw_ghost(sheet.pen_at(ghost.position), ghost) }
  for sprite in sprites { draw_sprite(sheet.pen_at(sprite.position), sprite) }
}

fn draw_ghost(pen: Pen, ghost: Sprite) {
  circle(pen, max(0.4 * ghost.look.size, 1.5))
  pen.stroke(1.0, "white", 0.7 * ghost.opacity)
}

fn draw_sprite(pen: Pen, sprite: Sprite) {
  radius = sprite.look.size / 2.0
  match sprite.look.shape {
    :coin => draw_coin(pen, radius, sprite)
    :spark => draw_spark(pen, radius, sprite)
    :confetti => draw_confetti(pen, radius, sprite)
    :star => draw_star(pen, radius, sprite)
    :glow => draw_glow(pen, radius, sprite)
    :heart => draw_heart(pen, radius, sprite)
    :bubble => draw_bubble(pen, radius, sprite)
  }
}

fn circle(pen: Pen, radius: F64) { pen.arc(radius, 0.0, tau) }

// Squeezing a flat shape makes it look as if it's turning over.
fn tumble(pen: Pen, angle: F64) {
  pen.rotate(0.4 * angle)
  pen.scale(0.18 + 0.82 * (1.3 * angle).cos().abs(), 1.0)
}

fn draw_coin(pen: Pen, radius: F64, sprite: Sprite) {
  tumble(pen, sprite.angle)
  circle(pen, radius)
  pen.fill(sprite.look.color, sprite.opacity)
  pen.stroke(0.16 * radius, "rgb(110 55 0 / 0.6)", sprite.opacity)
  circle(pen, 0.62 * radius)
  pen.stroke(0.16 * radius, "rgb(255 255 235 / 0.75)", sprite.opacity)
  pen.fill_box(0.24 * radius, 0.72 * radius, "rgb(130 65 0 / 0.5)", sprite.opacity)
}

fn draw_spark(pen: Pen, radius: F64, sprite: Sprite) {
  pen.move_to(sprite.tail.x - sprite.position.x, sprite.tail.y - sprite.position.y)
  pen.line_to(0.0, 0.0)
  pen.stroke(radius, sprite.look.color, sprite.opacity)
  draw_glow(pen, 1.3 * radius, sprite)
}

fn draw_confetti(pen: Pen, radius: F64, sprite: Sprite) {
  tumble(pen, 1.8 * sprite.angle)
  pen.fill_box(1.2 * radius, 2.0 * radius, sprite.look.color, sprite.opacity)
}

fn draw_star(pen: Pen, radius: F64, sprite: Sprite) {
  for corner in 0..10 {
    reach = if corner % 2 == 0 { radius } else { 0.45 * radius }
    turn = 0.6 * sprite.angle + F64(corner) * pi / 5.0
    pen.line_to(reach * turn.sin(), -reach * turn.cos())
  }

  pen.fill(sprite.look.color, sprite.opacity)
}

fn draw_glow(pen: Pen, radius: F64, sprite: Sprite) {
  shimmer = 0.85 + 0.15 * (3.0 * sprite.angle).sin()
  circle(pen, 1.3 * radius * shimmer)
  pen.fill(sprite.look.color, 0.22 * sprite.opacity)
  circle(pen, 0.6 * radius * shimmer)
  pen.fill(sprite.look.color, sprite.opacity)
  circle(pen, 0.32 * radius * shimmer)
  pen.fill("rgb(255 255 255 / 0.85)", sprite.opacity)
}

fn draw_heart(pen: Pen, radius: F64, sprite: Sprite) {
  pen.rotate(0.35 * sprite.angle.sin())
  pen.scale(radius, radius)
  pen.move_to(0.0, 0.9)
  pen.curve_to((-1.7, -0.2), (-0.6, -1.4), (0.0, -0.45))
  pen.curve_to((0.6, -1.4), (1.7, -0.2), (0.0, 0.9))
  pen.fill(sprite.look.color, sprite.opacity)
}

fn draw_bubble(pen: Pen, radius: F64, sprite: Sprite) {
  circle(pen, radius)
  pen.stroke(0.1 * radius, sprite.look.color, sprite.opacity)
  pen.fill(sprite.look.color, 0.15 * sprite.opacity)
  pen.arc(0.68 * radius, 1.1 * pi, 1.45 * pi)
  pen.stroke(0.1 * radius, "white", 0.8 * sprite.opacity)
}
