// Paints a cast as it plays out: the copies fly, and then they settle, cancel or are lost.
import browser
import math { pi, tau }
import ../rules/outcome { Flight, Landing, Outcome }
import ./brush { Pen, Point, disc, oval, placed, ring, scatter }
import ./easel { Easel }

// `progress` runs from 0 to 1.
pub data Casting { outcome: Outcome, progress: F64 = 0.0 }

pub const touchdown = 0.42

// The copies rest for a moment, so that the eye can see which of them share a square.
pub const reckoning = 0.56

pub fn paint_casting(easel: Easel, casting: Casting) {
  if casting.progress < reckoning {
    travelled = eased(min(casting.progress / touchdown, 1.0))
    for flight in casting.outcome.flights { paint_flight(easel, flight, travelled) }
    return
  }

  age = (casting.progress - reckoning) / (1.0 - reckoning)
  for landing in casting.outcome.landings { paint_landing(easel, landing, age) }
}

fn eased(t: F64) -> F64 { t * t * (3.0 - 2.0 * t) }

fn paint_flight(easel: Easel, flight: Flight, travelled: F64) {
  (from, to) = (easel.layout.center(flight.from), easel.layout.center(flight.to))
  cell = easel.layout.cell()
  height = (pi * travelled).sin()

  // Each syllable has its own part of the square to land in, so no copy hides another.
  berth = tau * F64(flight.slot) * 0.4
  at = Point {
    x: from.x + (to.x - from.x - berth.cos() * cell * 0.17) * travelled,
    y: from.y + (to.y - from.y - berth.sin() * cell * 0.17) * travelled - height * cell * 0.4,
  }

  placed(easel.pen, at, easel.layout.scale() * (1.0 - 0.3 * travelled + 0.1 * height), () => {
    easel.pen.rotate(0.35 * height * F64(flight.to.x - flight.from.x))
    easel.copies[flight.slot].stamp(easel.pen)
  })
}

fn paint_landing(easel: Easel, landing: Landing, age: F64) {
  pen = easel.pen
  seed = landing.square.x * 17 + landing.square.y
  placed(pen, easel.layout.center(landing.square), easel.layout.scale(), () => {
    pen.global_alpha = 1.0 - age * age
    if landing.is_rock {
      paint_puff(pen, seed, age, "rgb(214 196 176 / 0.7)")
    } else if landing.pairs() > 0 {
      paint_puff(pen, seed, age, "rgb(255 236 246 / 0.7)")
      paint_feathers(pen, seed, age)
    } else {
      ring(pen, 0.0, 8.0, 26.0 + 30.0 * age, 4.0 * (1.0 - age) + 0.5, "#bfeaff")
    }

    if landing.leaves_duck() {
      bounce = 1.0 - 0.3 * (1.0 - age).powi(2) * (age * 9.0).cos()
      pen.global_alpha = 1
      pen.scale(bounce, bounce)
      easel.duck.stamp(pen)
    }
  })
}

fn paint_puff(pen: Pen, seed: Int, age: F64, color: Str) {
  for wisp in 0..6 {
    angle = tau * (F64(wisp) + scatter(seed, wisp, 6)) / 6.0
    reach = (6.0 + 28.0 * age.sqrt()) * scatter(seed, wisp, 8)
    radius = (14.0 + 16.0 * scatter(seed, wisp, 9)) * (1.0 - age)
    disc(pen, angle.cos() * reach, angle.sin() * reach - 14.0 * age, radius, color)
  }
}

fn paint_feathers(pen: Pen, seed: Int, age: F64) {
  for feather in 0..4 {
    angle = tau * scatter(seed, feather, 7)
    reach = 16.0 + 46.0 * age.sqrt()
    fall = 24.0 * age * age
    oval(
      pen,
      angle.cos() * reach,
      angle.sin() * reach + fall,
      10.0,
      3.6,
      "#ffd84a",
      tilt: angle + age * 4.0,
    )
  }
}
