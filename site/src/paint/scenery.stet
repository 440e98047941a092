// The parts of the picture that don't move: the grass, the water and the rocks.
import browser
import math { tau }
import ../rules/pond { Pond }
import ../rules/squares { Square }
import ./brush { Pen, Point, disc, oval, placed, scatter }
import ./layout { Layout, picture_size }

pub fn paint_scenery(pen: Pen, pond: Pond) {
  layout = Layout { side: pond.side }
  paint_grass(pen, layout)
  paint_water(pen, layout)
  paint_bank(pen, layout)
  for y in 0..pond.side {
    for x in 0..pond.side {
      if pond.is_rock(x, y) {
        placed(
          pen,
          layout.center(Square { x, y }),
          layout.scale(),
          () => paint_rock(pen, x * 31 + y),
        )
      }
    }
  }
}

fn paint_grass(pen: Pen, layout: Layout) {
  edge = layout.bank() * 0.3
  for (inset, color) in [(edge - 12.0, "#173a37"), (edge + 4.0, "#21503f")] {
    for (i, at) in around(inset + 26.0, 26) {
      disc(pen, at.x, at.y, 22.0 + 12.0 * scatter(i, 1), color)
    }

    pen.fill_rect(
      inset + 20.0,
      inset + 20.0,
      picture_size - 2.0 * inset - 40.0,
      picture_size - 2.0 * inset - 40.0,
    )
  }
}

fn paint_water(pen: Pen, layout: Layout) {
  shore = layout.bank() * 0.7
  depth = pen.create_radial_gradient(430, 380, 60, 500, 500, 680)
  depth.add_color_stop(0, "#23799b")
  depth.add_color_stop(1, "#143f66")
  pen.fill_style = depth
  pen.fill_rect(shore, shore, picture_size - 2.0 * shore, picture_size - 2.0 * shore)

  cell = layout.cell()
  for y in 0..layout.side {
    for x in 0..layout.side {
      at = layout.center(Square { x, y })
      pen.fill_style = if (x + y) % 2 == 0 {
        "rgb(190 235 255 / 0.11)"
      } else {
        "rgb(190 235 255 / 0.05)"
      }

      pen.begin_path()
      pen.round_rect(at.x - cell * 0.48, at.y - cell * 0.48, cell * 0.96, cell * 0.96, cell * 0.14)
      pen.fill()
    }
  }
}

fn paint_bank(pen: Pen, layout: Layout) {
  inset = layout.bank() * 0.68
  stones_a_side = ((picture_size - 2.0 * inset) / (layout.bank() * 0.5)).to_int_clamped(1, 40)
  far = picture_size - inset
  for i, (x, y) in [
    (inset, inset + 30.0),
    (far, inset + 40.0),
    (far - 120.0, inset),
    (inset + 150.0, inset),
  ] {
    placed(pen, Point { x, y }, layout.bank() / 110.0, () => paint_reeds(pen, i))
  }

  for (i, at) in around(inset, stones_a_side).sorted_by(((_, at)) => at.y.to_int_clamped()) {
    placed(pen, at, layout.bank() / 150.0 * (0.85 + 0.3 * scatter(i, 2)), () => paint_rock(pen, i))
  }
}

// Numbered points, evenly spaced around a square that's `inset` from the picture's edge.
fn around(inset: F64, per_side: Int) -> List<(Int, Point)> {
  far = picture_size - inset
  var points = List<(Int, Point)>()
  for i in 0..per_side {
    along = (far - inset) * F64(i) / F64(per_side)
    for (x, y) in [
      (inset + along, inset),
      (far, inset + along),
      (far - along, far),
      (inset, far - along),
    ] {
      points.push((points.size, Point { x, y }))
    }
  }

  points
}

// Each seed gives a rock of its own shape and shade.
pub fn paint_rock(pen: Pen, seed: Int) {
  lightness = 44.0 + 10.0 * scatter(seed, 3)
  oval(pen, 2.0, 16.0, 46.0, 30.0, "rgb(4 16 32 / 0.4)")
  paint_lump(pen, seed, Point { x: 0.0, y: 2.0 }, 1.0, "hsl(236 12% {lightness - 12.0}%)")
  paint_lump(pen, seed, Point { x: -2.0, y: -5.0 }, 0.86, "hsl(232 11% {lightness}%)")
  paint_lump(pen, seed + 1, Point { x: -11.0, y: -17.0 }, 0.36, "hsl(228 14% {lightness + 10.0}%)")
  if scatter(seed, 4) < 0.3 { oval(pen, 17.0, -20.0, 13.0, 6.0, "#5b8a5c", tilt: 0.5) }
}

fn paint_lump(pen: Pen, seed: Int, at: Point, scale: F64, color: Str) {
  placed(pen, at, scale, () => {
    pen.begin_path()
    for corner in 0..7 {
      angle = tau * (F64(corner) + 0.5 * scatter(seed, corner, 1)) / 7.0
      reach = 31.0 + 7.0 * scatter(seed, corner, 2)
      pen.line_to(angle.cos() * reach, angle.sin() * reach * 0.84)
    }

    // A thick outline rounds the corners.
    pen.close_path()
    pen.fill_style = color
    pen.stroke_style = color
    pen.line_width = 16
    pen.line_join = :round
    pen.fill()
    pen.stroke()
  })
}

fn paint_reeds(pen: Pen, seed: Int) {
  pen.line_cap = :round
  pen.line_width = 4
  for blade in 0..7 {
    lean = (F64(blade) - 3.0) * 13.0
    height = 48.0 + 20.0 * scatter(seed, blade)
    pen.stroke_style = if blade % 2 == 0 { "#4c9460" } else { "#73b56d" }
    pen.begin_path()
    pen.move_to(lean * 0.4, 0)
    pen.quadratic_curve_to(lean * 0.4, -height * 0.6, lean, -height)
    pen.stroke()
    if blade % 3 == 1 {
      oval(pen, lean * 0.9, -height + 6.0, 4.5, 11.0, "#a8703f", tilt: lean / 80.0)
    }
  }
}
