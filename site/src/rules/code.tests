import ./challenge { challenge_from }
import ./drawings { flock }
import ./samples { AnyPond, Slot }

test "a code is read as it's documented" {
  series = read_code("5.21.22.345.1117") else panic("that's a code")
  expect series.pond.rocks() == [Square { x: 2, y: 1 }]
  expect series.steps.map(step => step.charm)
    == [[:wad, :quack, :eek], [:wad, :noo, :eek], [:wad, :sop, :eek]]
  expect series.now().flock == flock("..... ..... D...D .D.D.")
  expect challenge_from(series)?.recipe.vocabulary == [:noo, :wad, :quack, :eek, :sop]
}

test "a code is refused if it's damaged, or breaks a rule" {
  expect read_code(
    each("", "5.21.22.345", "5.21.22.345.111", "5.21.22.345.1117.", "5.2é.22.345.11")
  ) is none
  expect read_code(each("2..00.34.11", "10..00.34.11", "5.51.22.34.11", "5..25.34.11")) is none
  expect read_code(each("5..22.3.01", "5..22.333333.01", "5..22.39.01")) is none

  // These spells change nothing, a slot that isn't there, and to a syllable that doesn't exist.
  expect read_code(each("5..22.34.1111", "5..22.34.21", "5..22.34.19")) is none
}

test "any series reads back from its code, and a challenge wants the flock that it left" (
  drawn: AnyPond,
  charm: Charm,
  tries: List<(Slot, Syllable)>,
) {
  series = drawn.played(charm, tries)
  expect read_code(code_of(series)) == series
  if challenge_from(series) is some(puzzle) { expect puzzle.target() == series.now().flock }
}

test "the largest pond reads back, when it's full of ducks or of rocks" {
  var pond = Pond(15)
  if each(false, true) {
    for square in Pond(15).water.list()[2..] { pond.toggle_rock(square.x, square.y) }
  }

  var series = Series(pond, Syllable.all, [:quack, :fizz, :fizz, :dab, :dab], pond.water)
  for turn in 0..200 {
    expect series.cast(Change { slot: 4, syllable: Syllable.all[turn % 9] })
  }

  expect read_code(code_of(series)) == series
}

test "a code with one wrong character is refused, or reads as some other sound series" {
  var bytes = "5.21.22.345.1117".bytes.list()
  bytes[each(0..16)] = each("0259af.-".bytes)
  if read_code(bytes.utf8_lossy()) is some(series) { expect read_code(code_of(series)) == series }
}
