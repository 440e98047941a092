// Winning, and the stars that a win earns and saves. hints.tests has what a hint costs.
import test_tabs { css, open_tab, role, wait }
import ../rules/charm { Syllable }
import ./helpers/canvases { poster_drawing }
import ./helpers/opening { open_with }
import ./helpers/playing { cast, follow_hints }
import ./helpers/reading { charms_cast }
import ./helpers/saves { progress_key }

with test_tabs

test "solving a lesson at par earns three stars, and leads on to the next" {
  tab = open_tab("/")
  cast(tab, 1, :wad)
  expect not tab.is_visible("Just enough ducks!")
  wait(2s)
  expect tab.is_visible("Just enough ducks!") and tab.is_visible(role(:img, "3 of 3 stars"))
  expect tab.texts(css(".victory li.done"))
    == ["The wanted flock", "1 spell, with a par of 1", "Without a hint"]
  expect tab.is_focused("Next pond")
  tab.click("Next pond")
  expect tab.texts(css("hgroup > *")) == ["Lesson 2 · First Words", "Four Square"]
  expect charms_cast(tab) == ["wad-quack"]
  expect poster_drawing(tab, 5) == "..... ..DD. ..DD. ..... ....."
  tab.back()
  expect tab.is_visible("One Too Many") and charms_cast(tab) == ["quack-eek"]
}

test "going over par costs a star, which a better try wins back for good" {
  tab = open_tab("/")
  solve_slowly = [(2, Syllable.wad), (2, :eek)]
  for (place, syllable) in solve_slowly { cast(tab, place, syllable) }
  wait(2s)
  expect tab.is_visible(role(:img, "2 of 3 stars"))
    and tab.is_visible(role(:img, "2 stars from lessons"))
  expect tab.texts(css(".victory li:not(.done)")) == ["2 spells, with a par of 1"]
  tab.click("Restart")
  cast(tab, 1, :wad)
  tab.click("Restart")
  for (place, syllable) in solve_slowly { cast(tab, place, syllable) }
  expect tab.is_visible(role(:img, "3 stars from lessons"))
}

test "stars are kept even if the page is left in mid-cast, and the next visit resumes" {
  tab = open_tab("/")
  cast(tab, 1, :wad)
  tab.visit("/")
  expect tab.is_visible("Four Square")
  tab.click("Ponds")
  expect tab.count(css(".lessons a")) == 24
  expect tab.count(css(".lessons a:first-child .earned")) == 3 and tab.count(css(".earned")) == 3
}

test "two tabs each keep the stars that the other earns" {
  (one, other) = (open_tab("/?lesson=1"), open_tab("/?lesson=2"))
  cast(other, 1, :noo)
  cast(one, 1, :wad)
  cast(other, 1, :eek)
  wait(1s)
  expect one.is_visible(role(:img, "6 stars from lessons"))
    and other.is_visible(role(:img, "6 stars from lessons"))
}

test "a flood's stars are saved beside the others, and aren't in the total at the top" {
  saved = `{"best":{"One Too Many":3,"flood/deluge-10":1}}`
  tab = open_with(progress_key, saved, "/?flood=deluge-1")
  follow_hints(tab)
  expect charms_cast(tab).size == 1 + 4 and tab.is_visible(role(:img, "2 of 3 stars"))
  expect tab.is_visible(role(:img, "3 stars from lessons"))
  expect tab.stored(:local, progress_key)
    == `{"best":{"One Too Many":3,"flood/deluge-10":1,"flood/deluge-1":2}}`
}
