// Writes a series of charms as a short code that fits in a link, and reads it back. A code has no
// target in it. Reading one casts its spells again, so even a forged code gives a legal series.
//
// Its five fields are separated by dots, and each number in them is one hex digit: the pond's side,
// each rock's x and y, each starting duck's x and y, the first charm's syllables, and each spell's
// slot and syllable.
import ./charm { Change, Charm, Syllable }
import ./pond { Pond, Side }
import ./series { Series }
import ./squares { Square, Squares }

pub fn code_of(series: Series) -> Text {
  claim not result.has('-')

  start = series.steps[0]
  fields = [
    digits([series.pond.side]),
    digits(coordinates(series.pond.rocks())),
    digits(coordinates(start.flock.list())),
    digits(start.charm.map(syllable => Int(syllable))),
    digits(series.changes().flat_map(change => [change.slot, Int(change.syllable)])),
  ]

  prove every i in 0..5 { not fields[i].has('-') } by { cases i }
  fields.join(".")
}

fn digits(numbers: [Int]) -> Text {
  claim if numbers.all(number => number >= 0) { not result.has('-') }

  numbers.map(number => number.hex(1)).join("")
}

fn coordinates(squares: [Square]) -> List<Int> {
  claim if squares.all(square => square.x >= 0 and square.y >= 0) {
    result.all(number => number >= 0)
  }

  squares.flat_map(square => [square.x, square.y])
}

// The series may use any syllable. This is none if the code is damaged, or a spell isn't legal.
pub fn read_code(code: Str) -> Series? {
  claim never panics
  claim if result is not none {
    code.has('.') and every byte in code.bytes { byte == '.' or is_digit(byte) }
  }

  [side, rocks, ducks, opening, spells] = code.split('.').list() else return none
  var pond = Pond(try Side.of(try side.parse_digits(16)))
  for rock in (try read_squares(rocks, pond)).list() { pond.toggle_rock(rock.x, rock.y) }

  var syllables = List<Syllable>()
  for digit in opening.bytes { syllables.push(try Syllable.all.get(try digit.to_digit(16))) }
  prove opening.bytes.all(is_digit)
  prove side.bytes.all(is_digit)

  var series = Series(pond, Syllable.all, try Charm.of(syllables), try read_squares(ducks, pond))
  for (slot, syllable) in try read_pairs(spells) {
    if not series.cast(Change { slot, syllable: try Syllable.all.get(syllable) }) { return none }
  }

  proof parts_rejoin(code, code.parts('.'), ".")
  series
}

spec fn is_digit(byte: u8) -> Bool { byte.to_digit(16) is not none }

fn read_squares(field: Str, pond: Pond) -> Squares? {
  claim if result is not none { field.bytes.all(is_digit) }
  claim if result is some(squares) {
    every x: Int, y: Int {
      if squares.has(x, y) { pond.contains(x, y) }
    }
  }

  var squares = Squares()
  for (x, y) in try read_pairs(field) {
    if not pond.contains(x, y) { return none }
    squares.toggle(x, y)
  }

  squares
}

fn read_pairs(field: Str) -> List<(Int, Int)>? {
  claim if result is not none { field.bytes.all(is_digit) }

  var pairs = List<(Int, Int)>()
  for chunk in field.bytes.chunks(2) {
    [first, second] = chunk else return none
    pairs.push((try first.to_digit(16), try second.to_digit(16)))
  }

  pairs
}
