// Lets tests write a flock as a drawing, with its rows separated by spaces and `D` for a duck.
import ./squares { Squares }

pub fn flock(drawing: Str) -> Squares {
  var ducks = Squares()
  for y, row in drawing.split(' ').list() {
    for x, mark in row.bytes {
      if mark == 'D' { ducks.toggle(x, y) }
    }
  }

  ducks
}
