// The only code that touches a canvas's context. A context remembers its position, path, colors,
// opacity and line width, so a drawing that left one out would get the last drawing's. Here each
// new pen resets the first two, and each fill or stroke has to be given the rest.
import browser
import ../rules/flight { Point }

// The canvas has this many pixels for each of the game's.
pub const sharpness = 1.5

pub type Sheet { context: CanvasRenderingContext2D }
pub type Pen { context: CanvasRenderingContext2D }

// Nothing is left over from the picture before.
pub fn Sheet.wiped(canvas: HTMLCanvasElement) -> Sheet? {
  context = try canvas.get_context("2d")
  context.reset()
  context.line_cap = :round
  Sheet { context }
}

// The pen's origin is at this point of the game's screen, and its path is empty.
pub fn Sheet.pen_at(self, at: Point) -> Pen {
  @context.set_transform(sharpness, 0.0, 0.0, sharpness, at.x * sharpness, at.y * sharpness)
  @context.begin_path()
  Pen { context: @context }
}

pub fn Pen.rotate(self, angle: F64) { @context.rotate(angle) }
pub fn Pen.scale(self, x: F64, y: F64) { @context.scale(x, y) }

pub fn Pen.move_to(self, x: F64, y: F64) { @context.move_to(x, y) }
pub fn Pen.line_to(self, x: F64, y: F64) { @context.line_to(x, y) }

pub fn Pen.curve_to(self, first: (F64, F64), second: (F64, F64), end: (F64, F64)) {
  @context.bezier_curve_to(first.0, first.1, second.0, second.1, end.0, end.1)
}

// Replaces the path with an arc around the origin.
pub fn Pen.arc(self, radius: F64, from: F64, to: F64) {
  @context.begin_path()
  @context.arc(0, 0, radius, from, to)
}

pub fn Pen.fill(self, color: Str, opacity: F64) {
  @context.global_alpha = opacity
  @context.fill_style = color
  @context.fill()
}

// Fills a box that's centered on the origin.
pub fn Pen.fill_box(self, width: F64, height: F64, color: Str, opacity: F64) {
  @context.global_alpha = opacity
  @context.fill_style = color
  @context.fill_rect(-width / 2.0, -height / 2.0, width, height)
}

pub fn Pen.stroke(self, width: F64, color: Str, opacity: F64) {
  @context.global_alpha = opacity
  @context.stroke_style = color
  @context.line_width = width
  @context.stroke()
}
