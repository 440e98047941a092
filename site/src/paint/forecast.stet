// Marks what a charm would do, before it's cast.
import browser
import ../rules/outcome { Outcome }
import ../rules/squares { Squares }
import ./brush { Pen, placed, ring }
import ./easel { Easel }

pub fn paint_forecast(easel: Easel, flock: Squares, outcome: Outcome) {
  pen = easel.pen
  for landing in outcome.landings {
    placed(pen, easel.layout.center(landing.square), easel.layout.scale(), () => {
      if landing.leaves_duck() {
        ring(pen, 0.0, 0.0, 45.0, 4.0, "#f2fbff")
        if not flock.has(landing.square.x, landing.square.y) {
          pen.global_alpha = 0.8
          pen.scale(0.85, 0.85)
          easel.ghost.stamp(pen)
        }
      } else {
        paint_cross(pen, if landing.is_rock { "#ffc08a" } else { "#ff8fb8" })
      }
    })
  }
}

fn paint_cross(pen: Pen, color: Str) {
  pen.line_cap = :round
  pen.begin_path()
  for lean in [-10, 10] {
    pen.move_to(-lean, -10)
    pen.line_to(lean, 10)
  }

  pen.line_width = 12
  pen.stroke_style = "rgb(16 24 48 / 0.55)"
  pen.stroke()
  pen.line_width = 6.5
  pen.stroke_style = color
  pen.stroke()
}
