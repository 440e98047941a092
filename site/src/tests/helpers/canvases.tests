// Reads the canvases back, pixel by pixel, as drawings with their rows separated by spaces.
import test_tabs { BrowserTab, TestColor, css, wait }
import ../../paint/layout { Layout }
import ../../rules/squares { Square }
import ../../state/motion { cast_length }

// `D` is a duck, `@` is a duck on a lily pad, `o` is an empty pad, `#` is a rock and `.` is water.
// In a forecast, `g` is a duck that's to come, and `x` is where copies won't survive.
pub fn pond_drawing(tab: BrowserTab, side: Int) -> Text {
  wait(cast_length + 100ms)
  pond_drawing_now(tab, side)
}

// The same, without waiting for a cast to play out.
pub fn pond_drawing_now(tab: BrowserTab, side: Int) -> Text {
  wait(50ms)
  layout = Layout { side }
  pixel = tab.bounding_box(css("#pond")).width / 1000.0
  cell = layout.cell() * pixel
  drawing(side, square => {
    (x, y) = (layout.center(square).x * pixel, layout.center(square).y * pixel)
    body = tab.color_at(css("#pond"), x + 0.14 * cell, y + 0.06 * cell)

    // Only one of these two places can be in a pad's notch.
    has_pad = [(-0.12, -0.36), (0.18, 0.34)].any(((across, down)) => {
      is_green(tab.color_at(css("#pond"), x + across * cell, y + down * cell))
    })

    middle = tab.color_at(css("#pond"), x, y)
    if middle.r == 255 and middle.b > 130 {
      "x"
    } else if body.r > 170 and body.b > 200 {
      "g"
    } else if body.r > 220 and body.b < 110 {
      if has_pad { "@" } else { "D" }
    } else if (body.r - body.g).abs() < 12 and body.b < 170 {
      "#"
    } else if has_pad {
      "o"
    } else {
      "."
    }
  })
}

// `O` is one of the forecast's white rings, which mark where the ducks will be.
pub fn ring_drawing(tab: BrowserTab, side: Int) -> Text {
  wait(50ms)
  layout = Layout { side }
  pixel = tab.bounding_box(css("#pond")).width / 1000.0
  drawing(side, square => {
    center = layout.center(square)
    rim = tab.color_at(css("#pond"), center.x * pixel, (center.y + 0.45 * layout.cell()) * pixel)
    if rim.r > 220 and rim.b > 220 { "O" } else { "." }
  })
}

pub fn poster_drawing(tab: BrowserTab, side: Int) -> Text {
  cell = tab.bounding_box(css("#wanted")).width / F64(side)
  drawing(side, square => {
    color =
      tab.color_at(css("#wanted"), (F64(square.x) + 0.64) * cell, (F64(square.y) + 0.56) * cell)
    if color.a < 200 { "." } else if color.r < 150 { "D" } else { "#" }
  })
}

fn is_green(color: TestColor) -> Bool { color.g > color.b + 15 and color.g > color.r + 15 }

fn drawing(side: Int, mark: fn(Square) -> Text) -> Text {
  List.filled_by(side, y => List.filled_by(side, x => mark(Square { x, y })).join("")).join(" ")
}
