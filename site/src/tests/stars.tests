import test_tabs { css, open_tab, role, wait }
import ../lessons/book { lessons }
import ../rules/charm { Syllable }
import ./helpers/canvases { pond_drawing, poster_drawing }
import ./helpers/playing { cast, cast_all, choose_pond, pick }
import ./helpers/reading { charms_cast, was_refused }

with test_tabs

test "solving a lesson at par earns three stars, and leads on to the next" {
  tab = open_tab("/")
  cast(tab, 1, :wad)
  expect not tab.is_visible("Just enough ducks!")
  wait(2s)
  expect tab.is_visible("Just enough ducks!") and tab.is_visible(role(:img, "3 of 3 stars"))
  expect tab.texts(css(".victory li.done"))
    == ["The wanted flock", "1 spell, with a par of 1", "Without a hint"]
  expect tab.is_focused("Next pond")
  tab.click("Next pond")
  expect tab.texts(css("hgroup > *")) == ["Lesson 2 · First Words", "Four Square"]
  expect charms_cast(tab) == ["wad-quack"]
  expect poster_drawing(tab, 5) == "..... ..DD. ..DD. ..... ....."
  tab.back()
  expect tab.is_visible("One Too Many") and charms_cast(tab) == ["quack-eek"]
}

test "going over par costs a star, which a better try wins back for good" {
  tab = open_tab("/")
  solve_slowly = [(2, Syllable.wad), (2, :eek)]
  for (place, syllable) in solve_slowly { cast(tab, place, syllable) }
  wait(2s)
  expect tab.is_visible(role(:img, "2 of 3 stars"))
    and tab.is_visible(role(:img, "2 stars from lessons"))
  expect tab.texts(css(".victory li:not(.done)")) == ["2 spells, with a par of 1"]
  tab.click("Restart")
  cast(tab, 1, :wad)
  tab.click("Restart")
  for (place, syllable) in solve_slowly { cast(tab, place, syllable) }
  expect tab.is_visible(role(:img, "3 stars from lessons"))
}

test "stars are kept even if the page is left in mid-cast, and the next visit resumes" {
  tab = open_tab("/")
  cast(tab, 1, :wad)
  tab.visit("/")
  expect tab.is_visible("Four Square")
  tab.click("Ponds")
  expect tab.count(css(".lessons a")) == 24
  expect tab.count(css(".lessons a:first-child .earned")) == 3 and tab.count(css(".earned")) == 3
}

test "two tabs each keep the stars that the other earns" {
  (one, other) = (open_tab("/?lesson=1"), open_tab("/?lesson=2"))
  cast(other, 1, :noo)
  cast(one, 1, :wad)
  cast(other, 1, :eek)
  wait(1s)
  expect one.is_visible(role(:img, "6 stars from lessons"))
    and other.is_visible(role(:img, "6 stars from lessons"))
}

test "choosing another pond drops the half-made change, and draws the new rocks" {
  tab = open_tab("/?lesson=11")
  pick(tab, 5, :eek)
  choose_pond(tab, "Mind the Rock")
  expect not tab.is_visible(role(:dialog)) and tab.is_disabled("Cast")
  expect tab.attribute(css(".tile:first-child"), "aria-pressed") == "true"
  expect pond_drawing(tab, 5) == "..... ..#.. o.D.o .o.o. ....."
  expect poster_drawing(tab, 5) == "..... ..#.. D...D .D.D. ....."
}

test "a mistyped address says so, and opens a lesson anyway" {
  tab = open_tab(each("/?lesson=0", "/?lesson=25", "/?lesson=duck", "/?wild=0", "/?day=2027-02-30"))
  expect was_refused(tab)
}

test "every lesson can be played through with the page's own buttons" {
  set_time_limit(4m)
  tab = open_tab("/")
  tab.set_reduced_motion(true)
  tab.set_frame_rate(2)
  for number, lesson in lessons {
    if number > 0 { tab.click("Next pond") }
    cast_all(tab, lesson.puzzle().recipe.changes())
  }

  expect tab.is_visible(role(:img, "72 stars from lessons"))
  expect tab.has_text(css(".remark"), "That’s the last lesson")
  tab.click("Next pond")
  expect tab.is_visible("A Wild Pond")
}
