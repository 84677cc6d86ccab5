// A few strokes that every drawing is made of, on top of the canvas's own pen.
import browser
import math { tau }
import ./lettering { Footprint, Lettering }

pub const ink = "#35231f"
pub const parchment = "#fff6df"
pub const gold = "#ffc93c"
pub const crimson = "#d8402f"

const typeface = `"Iowan Old Style", "Palatino Linotype", Palatino, Georgia, "DejaVu Serif", serif`
const outline_width = 2.5

// Paths are written as they are in SVG.
pub data Brush { pen: CanvasRenderingContext2D }

pub fn Brush.on(canvas: HTMLCanvasElement) -> Brush? { Brush { pen: try canvas.get_context("2d") } }

// Sets a canvas's size in pixels. That wipes it, so it's only done when the size changes.
pub fn resize(canvas: HTMLCanvasElement, across: F64, down: F64) {
  if F64(canvas.width) != across or F64(canvas.height) != down {
    canvas.width = across
    canvas.height = down
  }
}

// Draws with the origin moved to a point. A `facing` of -1 mirrors the drawing.
pub fn Brush.at(
  self,
  x: F64,
  y: F64,
  draw: fn(),
  scale: F64 = 1.0,
  turn: F64 = 0.0,
  facing: F64 = 1.0,
  opacity: F64 = 1.0,
) {
  @pen.save()
  @pen.translate(x, y)
  @pen.scale(scale * facing, scale)
  @pen.rotate(turn)
  if opacity < 1.0 { @pen.global_alpha = @pen.global_alpha * max(opacity, 0.0) }
  draw()
  @pen.restore()
}

pub fn Brush.fill(self, path: Str, color: Str) {
  @pen.fill_style = color
  @pen.fill(Path2D(path), :nonzero)
}

pub fn Brush.line(self, path: Str, color: Str, width: F64) {
  @set_line(color, width)
  @pen.stroke(Path2D(path))
}

// A filled path with an outline of ink.
pub fn Brush.shape(self, path: Str, color: Str) {
  @fill(path, color)
  @line(path, ink, outline_width)
}

// A thick line with an outline of ink, such as an arm.
pub fn Brush.limb(self, path: Str, color: Str, width: F64) {
  @line(path, ink, width + 2.0 * outline_width)
  @line(path, color, width)
}

pub fn Brush.oval(self, x: F64, y: F64, radius_x: F64, radius_y: F64, color: Str) {
  @pen.fill_style = color
  @pen.begin_path()
  @pen.ellipse(x, y, radius_x, radius_y, 0, 0, tau)
  @pen.fill()
}

pub fn Brush.dot(self, x: F64, y: F64, radius: F64, color: Str) {
  @oval(x, y, radius, radius, color)
}

// An oval with an outline of ink.
pub fn Brush.blob(self, x: F64, y: F64, radius_x: F64, radius_y: F64, color: Str) {
  @oval(x, y, radius_x, radius_y, color)
  @outline()
}

pub fn Brush.box(self, x: F64, y: F64, width: F64, height: F64, radius: F64, color: Str) {
  @pen.fill_style = color
  @pen.begin_path()
  @pen.round_rect(x, y, width, height, radius)
  @pen.fill()
}

// A box with an outline of ink.
pub fn Brush.card(self, x: F64, y: F64, width: F64, height: F64, radius: F64, color: Str) {
  @box(x, y, width, height, radius, color)
  @outline()
}

// A soft light. `channels` are its red, green and blue, as in "255 200 90".
pub fn Brush.glow(self, x: F64, y: F64, radius: F64, channels: Str, strength: F64) {
  light = @pen.create_radial_gradient(x, y, 0, x, y, radius)
  light.add_color_stop(0, "rgb({channels} / {strength.to_fixed(3)})")
  light.add_color_stop(1, "rgb({channels} / 0)")
  @pen.fill_style = light
  @pen.fill_rect(x - radius, y - radius, 2.0 * radius, 2.0 * radius)
}

// Writes text with its middle at a point.
pub fn Brush.write(self, text: Str, x: F64, y: F64, size: F64, color: Str) {
  @set_font(size)
  @pen.fill_style = color
  Lettering.write(@pen, text, x, y, @footprint(text, x, y, size))
}

fn Brush.footprint(self, text: Str, x: F64, y: F64, size: F64) -> Footprint {
  to_canvas = @pen.get_transform()
  scale = to_canvas.a.hypot(to_canvas.b)
  Footprint {
    x: to_canvas.a * x + to_canvas.c * y + to_canvas.e,
    y: to_canvas.b * x + to_canvas.d * y + to_canvas.f,
    width: @pen.measure_text(text).width * scale,
    size: size * scale,
  }
}

pub fn Brush.width_of(self, text: Str, size: F64) -> F64 {
  @set_font(size)
  @pen.measure_text(text).width
}

fn Brush.set_font(self, size: F64) {
  @pen.font = "bold {size.to_fixed(1)}px {typeface}"
  @pen.text_align = :center
  @pen.text_baseline = :middle
}

fn Brush.outline(self) {
  @set_line(ink, outline_width)
  @pen.stroke()
}

fn Brush.set_line(self, color: Str, width: F64) {
  @pen.stroke_style = color
  @pen.line_width = width
  @pen.line_cap = :round
  @pen.line_join = :round
}

pub fn mix(from: F64, to: F64, share: F64) -> F64 { from + (to - from) * share }

// A number from 0 to 1 that looks random, but is the same in every frame.
pub fn scatter(index: Int, salt: Int) -> F64 {
  wild = (F64(index) * 12.9898 + F64(salt) * 78.233).sin() * 43758.5453
  wild - wild.floor()
}

// Brings `x` into the range from 0 to `span`, so that what leaves one side returns at the other.
pub fn wrap(x: F64, span: F64) -> F64 { x - (x / span).floor() * span }
