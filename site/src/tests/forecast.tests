// Whenever Cast can be pressed, the forecast is of the spell that it will cast.
import random { Rng }
import test_tabs { BrowserTab, css, open_tab }
import ../rules/charm { straight }
import ../state/keys { key_for }
import ./helpers/canvases { pond_drawing_now, ring_drawing }
import ./helpers/reading { duck_counts, tally }

with test_tabs

// Anything that a player might do between two spells.
fn dither(tab: BrowserTab, edit rng: Rng) {
  syllable = straight[rng.below(straight.size)]
  button = "Say {syllable.name}, {syllable.heading}"
  match rng.below(10) {
    0..=3 => tab.hover(button)
    4 | 5 => tab.click(button)
    6 => tab.press(key_for(syllable))
    7 => tab.press("{rng.between(1, 3)}")
    8 => tab.press("h")
    else => tab.hover(css("h1"))
  }
}

test "whatever the mouse and the keys did before a cast, it leaves the ducks that were forecast" {
  set_time_limit(4m)
  (address, side) = each(("lesson=2", 5), ("lesson=13", 5), ("flood=drizzle-1", 7))
  var rng = random.new(side)
  tab = open_tab("/?{address}")
  tab.set_reduced_motion(true)
  for _ in 0..12 {
    while tab.is_disabled("Cast") or rng.chance(0.6) { dither(tab, edit rng) }
    (rings, sum) = (ring_drawing(tab, side), tally(tab))
    tab.press("f")
    landed = pond_drawing_now(tab, side).bytes.map(mark => mark is 'D' | '@')
    expect rings.bytes.map(mark => mark == 'O') == landed
    expect sum.ends_with("= {duck_counts(tab).last() else panic("a spell was cast")}")
    if tab.is_visible("Just enough ducks!") or not landed.has(true) { tab.press("r") }
  }
}
