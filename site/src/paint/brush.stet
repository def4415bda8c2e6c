// Plain shapes for the other painters. Once a canvas is prepared, its unit is one grid square.
import browser
import math { tau }
import ../rules/geometry { Point }
import ../rules/levels

pub type Pen = CanvasRenderingContext2D

pub const shadow = "rgb(30 45 25 / 0.26)"

// The sun is in the northwest. This is how far a shadow falls for each square of height.
pub const sunlight = Point { x: 0.7, y: 1.0 }

// Wipes a canvas, and sizes it to match the screen's pixels.
pub fn prepare(canvas: HTMLCanvasElement) -> Pen? {
  pen = try canvas.get_context("2d")
  width = (F64(canvas.client_width) * window.device_pixel_ratio).round()
  scale = width / F64(levels.columns)
  height = (scale * F64(levels.rows)).round()
  if F64(canvas.width) != width { canvas.width = width }
  if F64(canvas.height) != height { canvas.height = height }

  pen.set_transform(scale, 0, 0, scale, scale / 2.0, scale / 2.0)
  pen.clear_rect(-0.5, -0.5, levels.columns + 1, levels.rows + 1)
  pen.line_cap = :round
  pen.line_join = :round
  pen
}

// Runs `paint` with the origin moved to `at`, and the x axis turned to `angle`.
pub fn placed(pen: Pen, at: Point, angle: F64, paint: fn()) {
  pen.save()
  pen.translate(at.x, at.y)
  pen.rotate(angle)
  paint()
  pen.restore()
}

pub fn fill(pen: Pen, color: Str) {
  pen.fill_style = color
  pen.fill()
}

pub fn stroke(pen: Pen, width: F64, color: Str) {
  pen.line_width = width
  pen.stroke_style = color
  pen.stroke()
}

pub fn disc(pen: Pen, x: F64, y: F64, radius: F64, color: Str) {
  oval(pen, x, y, radius, radius, color)
}

pub fn oval(pen: Pen, x: F64, y: F64, half_width: F64, half_height: F64, color: Str) {
  pen.begin_path()
  pen.ellipse(x, y, half_width, half_height, 0, 0, tau)
  fill(pen, color)
}

pub fn ring(pen: Pen, x: F64, y: F64, radius: F64, width: F64, color: Str) {
  pen.begin_path()
  pen.arc(x, y, radius, 0, tau)
  stroke(pen, width, color)
}

// A rectangle with rounded corners, centered on x and y.
pub fn slab(pen: Pen, x: F64, y: F64, width: F64, height: F64, color: Str, corner: F64 = 0.03) {
  pen.begin_path()
  pen.round_rect(x - width / 2.0, y - height / 2.0, width, height, corner)
  fill(pen, color)
}

pub fn line(pen: Pen, points: [(F64, F64)], width: F64, color: Str) {
  trace_through(pen, points)
  stroke(pen, width, color)
}

pub fn polygon(pen: Pen, points: [(F64, F64)], color: Str) {
  trace_through(pen, points)
  pen.close_path()
  fill(pen, color)
}

fn trace_through(pen: Pen, points: [(F64, F64)]) {
  pen.begin_path()
  for (x, y) in points { pen.line_to(x, y) }
}

// Browsers round very small fonts, so this draws a large one and scales it down.
pub fn label(pen: Pen, text: Str, x: F64, y: F64, size: F64, color: Str) {
  placed(pen, Point { x, y }, 0.0, () => {
    pen.scale(size / 40.0, size / 40.0)
    pen.font = "bold 40px system-ui, sans-serif"
    pen.text_align = :center
    pen.text_baseline = :middle
    pen.fill_style = color
    pen.fill_text(text, 0, 0)
  })
}

// A number from 0 to 1 that looks random, but is always the same for one place and one `salt`.
pub fn noise(at: Point, salt: Int) -> F64 {
  ((at.x * 12.9898 + at.y * 78.233 + F64(salt) * 37.719).sin() * 43758.5453).floor_mod(1.0)
}

// A point within `reach` of `at` each way, which is likewise always the same.
pub fn scattered(at: Point, salt: Int, reach: F64) -> Point {
  at + Point { x: noise(at, salt) - 0.5, y: noise(at, salt + 100) - 0.5 } * (2.0 * reach)
}

pub fn pick<T: Copy>(choices: [T], at: Point, salt: Int) -> T {
  choices[(noise(at, salt) * F64(choices.size)).to_int_clamped(0, choices.size - 1)]
}
