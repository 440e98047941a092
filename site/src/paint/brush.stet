// Small helpers that all of the painting shares.
import browser
import math { tau }

pub type Pen = CanvasRenderingContext2D

pub data Point { x: F64, y: F64 }

pub fn pen_of(canvas: HTMLCanvasElement) -> Pen {
  canvas.get_context("2d") else panic("every canvas here is a 2D one")
}

// A square canvas that isn't on the page. `units` across are mapped to its `pixels`.
pub fn sheet(pixels: Int, units: F64) -> Pen {
  canvas = document.create_element("canvas")
  canvas.width = pixels
  canvas.height = pixels
  pen = pen_of(canvas)
  pen.scale(F64(pixels) / units, F64(pixels) / units)
  pen
}

pub fn oval(
  pen: Pen,
  x: F64,
  y: F64,
  half_width: F64,
  half_height: F64,
  color: Str,
  tilt: F64 = 0.0,
) {
  pen.fill_style = color
  pen.begin_path()
  pen.ellipse(x, y, half_width, half_height, tilt, 0, tau)
  pen.fill()
}

pub fn disc(pen: Pen, x: F64, y: F64, radius: F64, color: Str) {
  oval(pen, x, y, radius, radius, color)
}

pub fn ring(pen: Pen, x: F64, y: F64, radius: F64, width: F64, color: Str) {
  pen.stroke_style = color
  pen.line_width = width
  pen.begin_path()
  pen.arc(x, y, radius, 0, tau)
  pen.stroke()
}

// Runs `paint` with the origin at `at`, and with everything enlarged by `scale`.
pub fn placed(pen: Pen, at: Point, scale: F64, paint: fn()) {
  pen.save()
  pen.translate(at.x, at.y)
  pen.scale(scale, scale)
  paint()
  pen.restore()
}

// A number from 0 to 1 that looks random, but is the same in every frame for the same arguments.
pub fn scatter(a: Int, b: Int, c: Int = 0) -> F64 {
  ((F64(a) * 12.9898 + F64(b) * 78.233 + F64(c) * 37.719 + 1.0).sin() * 43758.5453).floor_mod(1.0)
}
