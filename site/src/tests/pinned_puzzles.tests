// People share these addresses, so each has to go on giving the puzzle that it always has. If one
// of these tests fails, put the puzzles back, and don't record the new ones.
import codec
import sha256
import test_tabs { open_tab }
import time
import ../floods/flood { Grade }
import ../outing { Outing, Place }
import ../rules/charm { spelling }
import ../rules/code { code_of }
import ./helpers/canvases { poster_drawing }

// All of a place's puzzle: the syllables on offer, and then the code of its recipe.
fn puzzle_at(place: Place) -> Text {
  recipe = (Outing.to(place)?.puzzle else panic("there's a puzzle there")).recipe
  "{spelling(recipe.vocabulary)} {code_of(recipe)}"
}

fn fingerprint(places: [Place]) -> Text {
  codec.hex(sha256.sha256(places.map(puzzle_at).join("\n"))[..8])
}

fn date(text: Str) -> time.Date { time.Date.parse(text) else panic("that's a date") }

test puzzle_at {
  :wild(1)                   => "noo-wad-quack-eek-sop 9.1171.44.4731.153734"
  :wild(2)                   => "fizz-pip-quack-glub-dab 9.3252.44.2648.203618"
  :wild(70)                  => "fizz-pip-quack-glub-dab 9.25355565.44.864.062022"
  :wild(999_999)             => "fizz-pip-quack-glub-dab 9.1676.44.462.081410"
  :daily(date("2027-01-09")) => "fizz-pip-quack-glub-dab 9.3555.44.046.222602"
  :daily(date("2028-02-29")) => "noo-wad-quack-eek-sop 9.2262.44.7143.052717"
  :daily(date("9999-12-31")) => "fizz-pip-quack-glub-dab 9.3656.44.608.121024"
}

// A small change to how ponds are made may alter only a few in a hundred, so these try many.
test "the first 300 wild ponds are the ones that they've always been" {
  set_time_limit(2m)
  expect fingerprint(List.filled_by(300, index => Place.wild(index + 1))) == "42588e6e153fd67b"
}

test "each day of 2027 has the pond that it's always had" {
  set_time_limit(2m)
  days = date("2027-01-01").through(date("2027-12-31"))
  expect fingerprint(days.map(day => Place.daily(day))) == "5978d50c814d4521"
}

test "each flood is the one that it's always been" {
  floods = Grade.all.flat_map(grade => grade.floods())
  expect fingerprint(floods.map(flood => Place.flood(flood))) == "03c9b9a442bdea2d"
}

// A pond can come up again by chance, as that of 2027-03-31 does on 2031-04-11.
test "no two days of 2027 have the same pond" {
  set_time_limit(2m)
  days = date("2027-01-01").through(date("2027-12-31"))
  expect Set.of(days.map(day => puzzle_at(:daily(day)))).size == 365
}

// The tests above run as native code, and a player runs the page's JavaScript.
test "the page makes the same ponds from their addresses" with test_tabs {
  tab = open_tab("/?wild=1")
  expect poster_drawing(tab, 9)
    == "......... .#.....#. ......... ..DD.DD.. .D.D.D.D. ..DD.DD.. ......... ......... ........."
  tab.visit("/?day=2027-01-09")
  expect poster_drawing(tab, 9)
    == "......... ...D.D... ..D.D.D.. .D...D... ..D.D.... .D.#.#... ......... ......... ........."
}
