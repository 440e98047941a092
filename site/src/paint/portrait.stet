// The wanted flock, as it's pictured on the poster.
import browser
import ../rules/pond { Pond }
import ../rules/squares { Squares }
import ./brush { Point, disc, oval, pen_of, placed }
import ./figures { Plumage, paint_duck }

const ink = Plumage { body: "#5a3313", wing: "#8a5a2b", beak: "#c2541c", eye: "#f6e7c1" }

pub fn paint_portrait(canvas: HTMLCanvasElement, pond: Pond, flock: Squares) {
  pen = pen_of(canvas)
  pen.clear_rect(0, 0, canvas.width, canvas.height)
  cell = F64(canvas.width) / F64(pond.side)
  for y in 0..pond.side {
    for x in 0..pond.side {
      center = Point { x: (F64(x) + 0.5) * cell, y: (F64(y) + 0.5) * cell }
      placed(pen, center, cell / 88.0, () => {
        if flock.has(x, y) {
          paint_duck(pen, ink)
        } else if pond.is_rock(x, y) {
          oval(pen, 0.0, 0.0, 32.0, 25.0, "#b9ab94")
        } else {
          disc(pen, 0.0, 0.0, 5.5, "#c9ad78")
        }
      })
    }
  }
}
