// Changing a syllable, casting the charm, watching it play out and taking it back.
import test_tabs { css, open_tab, wait }
import ../rules/charm { Syllable }
import ./helpers/canvases { pond_drawing, pond_drawing_now }
import ./helpers/playing { cast, pick }
import ./helpers/reading { charms_cast, duck_counts, ducks, tally }

with test_tabs

test "each cast copies the ducks, and is written in the spellbook" {
  tab = open_tab("/")
  cast(tab, 2, :wad)
  expect pond_drawing(tab, 5) == "..... ..... .@Do. ..... ....."
  cast(tab, 1, :eek)
  expect pond_drawing(tab, 5) == "..... ..... D@D@. ..... ....."
  expect charms_cast(tab) == ["quack-eek", "quack-wad", "eek-wad"]
  expect duck_counts(tab) == ["1 duck", "2 ducks", "4 ducks"]
  expect tab.is_visible("Spells: 2 of 1")
}

test "nothing can be cast until exactly one syllable has changed" {
  tab = open_tab("/")
  expect tab.is_disabled("Cast")
  pick(tab, 1, :wad)
  expect tab.is_enabled("Cast") and tab.is_visible("Syllable 1: wad")

  // Turning to the second syllable puts the first one back.
  pick(tab, 2, :quack)
  expect tab.is_visible("Syllable 1: quack") and tab.is_visible("Syllable 2: quack")
  pick(tab, 2, :eek)
  expect tab.is_disabled("Cast")
}

test "a double click on Cast casts once" {
  tab = open_tab("/")
  pick(tab, 2, :wad)
  tab.double_click("Cast")
  expect charms_cast(tab) == ["quack-eek", "quack-wad"]
}

test "spells can be taken back one at a time, from the spellbook, or all at once" {
  tab = open_tab("/")
  expect tab.is_disabled("Undo") and tab.is_disabled("Restart")
  for (place, syllable) in [(2, Syllable.wad), (1, :eek), (1, :quack), (2, :eek)] {
    cast(tab, place, syllable)
  }

  pick(tab, 1, :wad)
  tab.click("Undo")
  expect charms_cast(tab).size == 4 and tab.is_disabled("Cast")
  tab.click("Go back to spell 1: quack-wad, 2 ducks")
  expect pond_drawing(tab, 5) == "..... ..... .@Do. ..... ....."
  tab.click("Restart")
  expect pond_drawing(tab, 5) == "..... ..... .oDo. ..... ....."
}

test "a player who has lost every duck is told what to do" {
  tab = open_tab("/")
  cast(tab, 1, :eek)
  expect tally(tab) == "Not a duck left. Undo will bring them back."
}

test "a huge flock is counted the same under the pond, in the spellbook and aloud" {
  tab = open_tab("/?lesson=24")
  expect tally(tab) == "1 of 1 lily pad filled, 114 stray ducks"
  expect duck_counts(tab) == ["115 ducks"]
  spoken = ducks(tab)
  expect spoken.starts_with("The pond, with 115 ducks at row 1 column 3, row 1 column 4, ")
  expect spoken.ends_with(", row 13 column 12") and spoken.split(',').list().size == 1 + 115
}

test "the compass's dots and the spellbook's underlining follow the charm" {
  tab = open_tab("/")
  cast(tab, 2, :wad)
  pick(tab, 1, :wad)
  expect tab.count(css(".dots i")) == 2 and tab.count(css(".choice[aria-label^='Say wad'] i")) == 2
  tab.click("Cast")
  expect tab.texts(css(".changed.tint-1")) == ["wad"]
    and tab.texts(css("li:last-child .changed.tint-0")) == ["wad"]
  expect tab.count(css(".changed")) == 2
}

test "a cast takes a moment to play out, and Undo in the middle of it puts the pond straight back" {
  tab = open_tab("/")
  cast(tab, 2, :wad)
  wait(300ms)
  expect not pond_drawing_now(tab, 5).contains("@")
  tab.click("Undo")
  expect pond_drawing_now(tab, 5) == "..... ..... .oDo. ..... ....."
}

test "with reduced motion, the new flock is there at once" {
  tab = open_tab("/")
  tab.set_reduced_motion(true)
  cast(tab, 2, :wad)
  expect pond_drawing_now(tab, 5) == "..... ..... .@Do. ..... ....."
}

test "each copy lands on its own square in its syllable's color" {
  tab = open_tab("/")
  cast(tab, 1, :wad)
  wait(650ms)

  // In a picture that's 1000 across, these are where a copy rests on each lily pad.
  pixel = tab.bounding_box(css("#pond")).width / 1000.0
  left = tab.color_at(css("#pond"), 337.0 * pixel, 506.0 * pixel)
  right = tab.color_at(css("#pond"), 688.0 * pixel, 491.0 * pixel)
  expect (left.r, left.g, left.b) == (0xff, 0x9e, 0xc4)
    and (right.r, right.g, right.b) == (0x7f, 0xe3, 0xff)
}

test "the apprentice says each charm aloud, and then goes back to the note" {
  tab = open_tab("/")
  cast(tab, 2, :wad)
  expect tab.texts(css(".chant")) == ["Quack-wad!"] and not tab.is_visible(css(".note"))
  wait(2s)
  expect tab.count(css(".chant")) == 0 and tab.is_visible(css(".note"))
}
