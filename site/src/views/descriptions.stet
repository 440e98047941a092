// Says where things are on a pond, for someone who can't see it.
import ../rules/pond { Pond }
import ../rules/squares { Square, Squares }

pub fn describe_square(square: Square) -> Text { "row {square.y + 1} column {square.x + 1}" }

pub fn describe_flock(flock: Squares) -> Text { whereabouts(flock.list(), "duck", "ducks") }

pub fn describe_pond(pond: Pond) -> Text {
  "{pond.side} by {pond.side}, with {whereabouts(pond.rocks(), "rock", "rocks")}"
}

fn whereabouts(squares: [Square], singular: Str, plural: Str) -> Text {
  if squares.is_empty() { return "no {plural}" }
  "{squares.size.with_noun(singular, plural)} at {squares.map(describe_square).join(", ")}"
}
