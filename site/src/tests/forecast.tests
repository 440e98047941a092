// Whenever Cast can be pressed, the forecast is of the spell that it will cast.
import random { Rng }
import test_tabs { BrowserTab, css, open_tab, wait }
import ../rules/charm { straight }
import ../state/keys { key_for }
import ./helpers/canvases { pond_drawing, pond_drawing_now, ring_drawing }
import ./helpers/playing { cast, pick }
import ./helpers/reading { duck_counts, tally }

with test_tabs

test "the forecast shows where copies will land and cancel, and adds them up" {
  tab = open_tab("/")
  cast(tab, 2, :wad)
  expect tally(tab) == "1 of 2 lily pads filled, 1 stray duck"
  pick(tab, 2, :eek)
  expect pond_drawing(tab, 5) == "..... ..... .@xg. ..... ....."
  expect tally(tab) == "4 copies − 2 in pairs = 2 ducks"
}

test "copies that would land on the bank are counted as lost" {
  tab = open_tab("/")
  cast(tab, 2, :wad)
  cast(tab, 1, :eek)
  pick(tab, 2, :quack)
  expect tally(tab) == "8 copies − 6 in pairs = 2 ducks"
  pick(tab, 1, :quack)
  expect tally(tab) == "8 copies − 6 in pairs − 1 on rocks = 1 duck"
}

test "resting on a syllable tries it out, without picking it" {
  tab = open_tab("/")
  tab.hover("Say wad, left")
  expect pond_drawing(tab, 5) == "..... ..... .g.g. ..... ....."
  expect tally(tab) == "2 copies = 2 ducks" and tab.is_disabled("Cast")
  tab.hover(css("h1"))
  expect pond_drawing(tab, 5) == "..... ..... .oDo. ..... ....."
}

test "once a syllable is picked, resting on another doesn't change the forecast" {
  tab = open_tab("/?lesson=2")
  tab.click("Say noo, up")
  for other in ["quack, in place", "eek, right", "wad, left"] {
    tab.hover("Say {other}")
    expect tally(tab) == "2 copies = 2 ducks"
    expect ring_drawing(tab, 5) == "..... ..O.. ..O.. ..... ....."
  }

  tab.click("Say wad, left")
  tab.hover("Say quack, in place")
  expect tally(tab) == "2 copies − 2 in pairs = 0 ducks" and tab.is_disabled("Cast")
}

test "a cast plays out to the same flock that was forecast" {
  tab = open_tab("/?lesson=13")
  cast(tab, 2, :noo)
  pick(tab, 2, :sop)
  expect pond_drawing(tab, 5) == "..... ..#.. g.x.g .g.g. ....."
  tab.click("Cast")

  // By now the copies have landed, and the last feathers are fading.
  wait(1200ms)
  expect pond_drawing_now(tab, 5) == "..... ..#.. @...@ .@.@. ....."
  expect not tab.is_visible("Just enough ducks!")
}

// Anything that a player might do between two spells.
fn dither(tab: BrowserTab, edit rng: Rng) {
  syllable = straight[rng.below(straight.size)]
  button = "Say {syllable.name}, {syllable.heading}"
  match rng.below(10) {
    0..=3 => tab.hover(button)
    4 | 5 => tab.click(button)
    6 => tab.press(key_for(syllable))
    7 => tab.press("{rng.between(1, 3)}")
    8 => tab.press("h")
    else => tab.hover(css("h1"))
  }
}

test "whatever the mouse and the keys did before a cast, it leaves the ducks that were forecast" {
  set_time_limit(4m)
  (address, side) = each(("lesson=2", 5), ("lesson=13", 5), ("flood=drizzle-1", 7))
  var rng = random.new(side)
  tab = open_tab("/?{address}")
  tab.set_reduced_motion(true)
  for _ in 0..12 {
    while tab.is_disabled("Cast") or rng.chance(0.6) { dither(tab, edit rng) }
    (rings, sum) = (ring_drawing(tab, side), tally(tab))
    tab.press("f")
    landed = pond_drawing_now(tab, side).bytes.map(mark => mark is 'D' | '@')
    expect rings.bytes.map(mark => mark == 'O') == landed
    expect sum.ends_with("= {duck_counts(tab).last() else panic("a spell was cast")}")
    if tab.is_visible("Just enough ducks!") or not landed.has(true) { tab.press("r") }
  }
}
