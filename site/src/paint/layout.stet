// Where the pond's squares are in the picture.
import ../rules/squares { Square }
import ./brush { Point }

// The picture is this many units across, however many pixels it's shown at.
pub const picture_size = 1000.0

pub data Layout { side: Int }

// The bank is wide enough for its stones, and for copies to be seen landing on them.
pub fn Layout.bank(self) -> F64 { 40.0 + 400.0 / F64(@side) }

pub fn Layout.cell(self) -> F64 { (picture_size - 2.0 * @bank()) / F64(@side) }

// Things on a square are drawn in a box that's 100 units across, and then enlarged by this.
pub fn Layout.scale(self) -> F64 { @cell() / 100.0 }

pub fn Layout.center(self, square: Square) -> Point {
  Point { x: @along(square.x), y: @along(square.y) }
}

// The square that a point of the picture is in, which may be outside the pond.
pub fn Layout.square_at(self, point: Point) -> Square {
  Square { x: @index_at(point.x), y: @index_at(point.y) }
}

fn Layout.index_at(self, along: F64) -> Int {
  ((along - @bank()) / @cell()).floor().to_int_clamped(-1, @side)
}

// The squares just outside the pond are pulled in to where the bank's stones are.
fn Layout.along(self, index: Int) -> F64 {
  stones = @bank() * 0.68
  (@bank() + (F64(index) + 0.5) * @cell()).clamp(stones, picture_size - stones)
}
