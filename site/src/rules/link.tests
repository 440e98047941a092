import ./charm { Charm, Syllable }
import ./samples { AnyPond, Slot }

// Links like this have been sent, so it mustn't be changed to suit the code.
test "a link is written and read as it's documented" {
  series = read_code("b..55.351.0718") else panic("that's a code")
  expect link_for(series) == "14-749-b..55.351.0718"
  expect read_link("14-749-b..55.351.0718") == series
}

test "any link reads back whole, and is refused if it's cut anywhere or has a wrong character" (
  drawn: AnyPond,
  charm: Charm,
  tries: List<(Slot, Syllable)>,
  spot: u16,
  odd_one: Char,
) {
  series = drawn.played(charm, tries)
  link = link_for(series)
  expect read_link(link) == series
  for size in 0..link.size { expect read_link(link[..size]) is none }

  at = Int(spot) % link.size
  for wrong in "0123456789abcdefABCDEF.-{odd_one}".chars {
    got = "{link[..at]}{wrong}{link[at + 1..]}"
    expect got == link or read_link(got) is none
  }
}
