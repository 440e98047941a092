// Sets of squares on a small grid. Each row is one word of bits, so that the search for a hint can
// try tens of thousands of spells without a pause. No other file knows about the bits.

pub const grid_side = 16

// x counts squares to the right, and y counts them downward.
pub data Square { x: Int, y: Int }

pub fn is_on_grid(x: Int, y: Int) -> Bool { 0 <= x < grid_side and 0 <= y < grid_side }

pub type Nudge = Int where -1 <= it <= 1

pub type Squares { rows: [u16; grid_side] }

pub fn Squares.new() -> Squares {
  claim every x: Int, y: Int { not result.has(x, y) }

  Squares { rows: [0; grid_side] }
}

pub fn Squares.has(self, x: Int, y: Int) -> Bool { is_on_grid(x, y) and (@rows[y] >> x) & 1 == 1 }

pub fn Squares.is_empty(self) -> Bool {
  claim result == every x: Int, y: Int { not @has(x, y) }

  @rows.all(row => row == 0)
}

pub fn Squares.count(self) -> Int {
  claim result == @list().size

  @rows.sum(row => Int(row.count_ones()))
}

// How many of a row's first `x` squares are there.
spec fn ones_below(row: u16, x: Int) -> Int {
  if x <= 0 or x > grid_side { 0 } else { ones_below(row, x - 1) + Int((row >> (x - 1)) & 1) }
}

proof fn ones_are_counted(row: u16) { claim ones_below(row, grid_side) == Int(row.count_ones()) }

// Each square is listed once, since each comes strictly after the ones before it.
pub spec fn is_in_reading_order(squares: [Square]) -> Bool {
  every later in 0..squares.size {
    every earlier in 0..later {
      (a, b) = (squares[earlier], squares[later])
      a.y < b.y or (a.y == b.y and a.x < b.x)
    }
  }
}

pub fn Squares.list(self) -> List<Square> {
  claim every square: Square { result.has(square) == @has(square.x, square.y) }
  claim is_in_reading_order(result)
  claim result.size == @rows.sum(row => Int(row.count_ones()))

  var found = List<Square>()
  for y in 0..grid_side {
    invariant found.size == @rows[..y].sum(row => Int(row.count_ones()))

    spec above = found.size
    for x in 0..grid_side {
      invariant every square: Square {
        found.has(square)
          == (@has(square.x, square.y) and (square.y < y or (square.y == y and square.x < x)))
      }

      invariant found.size == above + ones_below(@rows[y], x)

      if @has(x, y) { found.push(Square { x, y }) }
    }

    proof ones_are_counted(@rows[y])
  }

  found
}

// Adds the square if it's missing, and removes it if it's there.
pub fn Squares.toggle(edit self, at_x: Int, at_y: Int) {
  require is_on_grid(at_x, at_y)
  claim every x: Int, y: Int {
    @has(x, y) == ((old self).has(x, y) != (x == at_x and y == at_y))
  }

  @rows[at_y] ^= u16(1) << at_x
}

// Moves every square by the same offset, and drops those that leave the grid.
pub fn Squares.shifted(self, dx: Nudge, dy: Nudge) -> Squares {
  claim every x in 0..grid_side {
    every y in 0..grid_side { result.has(x, y) == @has(x - dx, y - dy) }
  }

  var rows: [u16; grid_side] = [0; grid_side]
  for y in 0..grid_side {
    if 0 <= y - dy < grid_side { rows[y] = shifted_row(@rows[y - dy], dx) }
  }

  Squares { rows }
}

fn shifted_row(row: u16, dx: Nudge) -> u16 {
  if dx < 0 { row >> 1 } else if dx > 0 { row <<% 1 } else { row }
}

pub fn Squares.toggle_all(edit self, other: Squares) {
  claim every x: Int, y: Int { @has(x, y) == ((old self).has(x, y) != other.has(x, y)) }

  for y in 0..grid_side { @rows[y] ^= other.rows[y] }
}

pub fn Squares.keep_only(edit self, other: Squares) {
  claim every x: Int, y: Int { @has(x, y) == ((old self).has(x, y) and other.has(x, y)) }

  for y in 0..grid_side { @rows[y] &= other.rows[y] }
}

// So `==` can be used to ask whether two flocks are the same.
pub proof fn equal_when_squares_are(a: Squares, b: Squares) {
  claim (a == b) == every x: Int, y: Int { a.has(x, y) == b.has(x, y) }

  if every x: Int, y: Int { a.has(x, y) == b.has(x, y) } {
    prove every y in 0..grid_side { a.rows[y] == b.rows[y] }
  }
}
