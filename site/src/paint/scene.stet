// Paints one frame of the pond.
import browser
import math { tau }
import ../rules/outcome { Outcome }
import ../rules/squares { Square, Squares }
import ./brush { Point, disc, oval, placed, scatter }
import ./casting { Casting, paint_casting }
import ./easel { Easel }
import ./figures { paint_blossom, paint_lily_pad }
import ./forecast { paint_forecast }

pub data Scene {
  flock: Squares,
  target: Squares,
  forecast: Outcome?,
  casting: Casting?,
  cursor: Square?,
  seconds: F64,
}

pub fn paint_scene(easel: Easel, scene: Scene) {
  easel.start_frame()
  paint_target(easel, scene)
  if scene.casting is some(casting) {
    paint_casting(easel, casting)
  } else {
    paint_flock(easel, scene)
    if scene.forecast is some(outcome) { paint_forecast(easel, scene.flock, outcome) }
  }

  if scene.cursor is some(square) { paint_cursor(easel, square) }
  paint_fireflies(easel, scene.seconds)
}

fn paint_target(easel: Easel, scene: Scene) {
  pen = easel.pen
  for square in scene.target.list() {
    placed(pen, easel.layout.center(square), easel.layout.scale(), () => {
      paint_lily_pad(pen, scatter(square.x, square.y))
      if scene.casting is none and scene.flock.has(square.x, square.y) {
        placed(pen, Point { x: -27.0, y: -28.0 }, 1.0, () => paint_blossom(pen))
      }
    })
  }
}

// While there's a forecast, the ducks whose squares are about to be empty fade.
fn paint_flock(easel: Easel, scene: Scene) {
  staying = scene.forecast.map(outcome => outcome.survivors())
  for square in scene.flock.list() {
    easel.pen.global_alpha = if staying?.has(square) else true { 1.0 } else { 0.3 }
    paint_swimmer(easel, square, scene.seconds, scene.flock == scene.target)
  }

  easel.pen.global_alpha = 1
}

fn paint_swimmer(easel: Easel, square: Square, seconds: F64, is_glad: Bool) {
  pen = easel.pen
  phase = seconds * 2.2 + tau * scatter(square.x, square.y, 1)
  placed(pen, easel.layout.center(square), easel.layout.scale(), () => {
    oval(pen, -1.0, 26.0, 35.0 + 2.0 * phase.sin(), 8.0, "rgb(4 24 48 / 0.3)")

    // When the flock is right, a wave of hops runs across it.
    if is_glad {
      pen.translate(
        0,
        -16.0 * max((seconds * 4.0 - F64(square.x + square.y) * 0.5).sin(), 0.0).powi(3),
      )
    }

    pen.translate(0, 1.8 * phase.sin())
    pen.rotate(0.05 * (phase * 0.7).cos())
    easel.duck.stamp(pen)
  })
}

fn paint_cursor(easel: Easel, square: Square) {
  pen = easel.pen
  placed(pen, easel.layout.center(square), easel.layout.scale(), () => {
    pen.stroke_style = "#fff3b0"
    pen.line_width = 5
    pen.begin_path()
    pen.round_rect(-48, -48, 96, 96, 14)
    pen.stroke()
  })
}

// They drift around the bank, where they can't be mistaken for anything on a square.
fn paint_fireflies(easel: Easel, seconds: F64) {
  for fly in 0..14 {
    along = 500.0 + 470.0 * (seconds * 0.03 + tau * scatter(fly, 5)).sin()
    across = 26.0 + 12.0 * (seconds * 0.6 + F64(fly)).sin()
    edge = if fly % 4 < 2 { across } else { 1000.0 - across }
    (x, y) = if fly % 2 == 0 { (along, edge) } else { (edge, along) }
    glow = 0.55 + 0.45 * (seconds * 1.3 + F64(fly) * 2.0).sin()
    disc(easel.pen, x, y, 10.0, "rgb(230 255 150 / {(glow * 0.16).to_fixed(2)})")
    disc(easel.pen, x, y, 3.2, "rgb(245 255 190 / {glow.to_fixed(2)})")
  }
}
