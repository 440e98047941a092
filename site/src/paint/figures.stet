// Ducks and lily pads. Each is drawn around the origin, to fit a square that's 100 units across.
import browser
import math { tau }
import ./brush { Pen, disc, oval }

pub data Plumage { body: Str, wing: Str, beak: Str = "#ff8a3c", eye: Str = "#2a1c12" }

pub const yellow = Plumage { body: "#ffd84a", wing: "#f0ae25" }
pub const ghostly = Plumage { body: "#eaf8ff", wing: "#b5dcf2", beak: "#b5dcf2", eye: "#2b5f86" }

// A copy in flight has the color of its syllable's tile, as the `tint-` classes in style.css do.
pub const tints = [
  Plumage { body: "#ff9ec4", wing: "#e670a0" },
  Plumage { body: "#7fe3ff", wing: "#45b8e0" },
  Plumage { body: "#b9f27c", wing: "#86c947" },
  Plumage { body: "#ffb27a", wing: "#e88a45" },
  Plumage { body: "#c9adff", wing: "#a07fe8" },
]

pub fn paint_duck(pen: Pen, plumage: Plumage) {
  pen.fill_style = plumage.body
  pen.begin_path()
  pen.move_to(-35, -11)
  pen.quadratic_curve_to(-24, -2, -12, -4)
  pen.line_to(14, -6)
  pen.bezier_curve_to(36, -2, 34, 28, 8, 28)
  pen.line_to(-8, 28)
  pen.bezier_curve_to(-30, 28, -39, 8, -35, -11)
  pen.fill()

  oval(pen, 30.0, -14.0, 10.0, 4.6, plumage.beak, tilt: 0.1)
  disc(pen, 11.0, -17.0, 16.0, plumage.body)
  oval(pen, 7.0, -33.0, 2.4, 5.0, plumage.body, tilt: -0.5)
  disc(pen, 17.0, -21.0, 2.9, plumage.eye)

  pen.fill_style = plumage.wing
  pen.begin_path()
  pen.move_to(-23, 5)
  pen.quadratic_curve_to(-10, 7, -1, 4)
  pen.bezier_curve_to(11, 4, 10, 20, -4, 20)
  pen.quadratic_curve_to(-19, 20, -23, 5)
  pen.fill()
}

// `turn` is from 0 to 1, and says which way the notch points.
pub fn paint_lily_pad(pen: Pen, turn: F64) {
  notch = turn * tau
  for (y, radius, color) in [
    (3.0, 45.0, "#1d6b47"), (0.0, 45.0, "#6fd078"), (0.0, 41.0, "#3fa45c"),
  ] {
    pen.fill_style = color
    pen.begin_path()
    pen.move_to(notch.cos() * 16.0, notch.sin() * 16.0 + y)
    pen.arc(0, y, radius, notch + 0.2, notch + tau - 0.2)
    pen.fill()
  }

  pen.stroke_style = "#5cbd6c"
  pen.line_width = 2
  pen.begin_path()
  for vein in 1..7 {
    angle = notch + tau * F64(vein) / 7.0
    pen.move_to(0, 0)
    pen.line_to(angle.cos() * 33.0, angle.sin() * 33.0)
  }

  pen.stroke()
}

// A pad blooms while there's a duck on it.
pub fn paint_blossom(pen: Pen) {
  for petal in 0..5 {
    angle = tau * F64(petal) / 5.0
    oval(pen, angle.cos() * 6.5, angle.sin() * 6.5, 6.5, 4.4, "#ffc4dd", tilt: angle)
  }

  disc(pen, 0.0, 0.0, 3.4, "#fff6d6")
}
