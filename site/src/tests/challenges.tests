// Making a puzzle for a friend, and solving one. addresses.tests has the links that are refused.
import test_tabs { css, open_tab, role, wait }
import ./helpers/canvases { pond_drawing, poster_drawing }
import ./helpers/opening { open_workshop }
import ./helpers/playing { cast, click_square, copy_code, press_keys }
import ./helpers/reading { wanted }
import ./helpers/saves { progress_key }

with test_tabs

test "a pond that's set out and cast on becomes a friend's puzzle" {
  tab = open_workshop(side: 7)
  click_square(tab, 1, 1)
  tab.click("Rocks")
  click_square(tab, 4, 3)
  click_square(tab, -1, 3)
  cast(tab, 3, :dab)
  expect pond_drawing(tab, 7) == "....... D.D.... ..D.... ..D.#.. ....D.. ....... ......."

  friend = open_tab("/?challenge={copy_code(tab)}", browser: "friend")
  expect poster_drawing(friend, 7) == "....... D.D.... ..D.... ..D.#.. ....D.. ....... ......."
  expect friend.count(css(".choice")) == 4
  cast(friend, 3, :dab)
  wait(2s)
  expect friend.is_visible(role(:img, "3 of 3 stars"))
}

test "the workshop says why a series can't be a challenge" {
  tab = open_workshop(side: 7)
  tab.click("2")
  cast(tab, 1, :eek)
  expect tab.has_text(css(".workbench"), "has to end with some ducks")

  // With its second and third syllables the same, this charm only moves the duck back and forth.
  tab.click("Restart")
  tab.click("3")
  cast(tab, 3, :eek)
  press_keys(tab, "1 d f a f d f a f d f a f w f")
  expect tab.is_visible("Spells: 8") and tab.is_visible("Copy the link")
  cast(tab, 1, :eek)
  expect tab.is_visible("A challenge can have 8 spells at most.")
    and not tab.is_visible("Copy the link")
}

test "a friend's challenge can be solved, and then offers more ponds" {
  tab = open_tab("/?challenge=5.21.22.345.1117")
  tab.set_reduced_motion(true)
  expect wanted(tab) == "4 ducks in 2 spells"
  cast(tab, 2, :noo)
  cast(tab, 2, :sop)
  tab.click("More ponds")
  expect tab.is_visible("Choose a pond")
}

test "a challenge that's solved under par earns three stars, and saves none" {
  tab = open_tab("/?challenge=5..22.45.1315")
  tab.set_reduced_motion(true)
  expect wanted(tab) == "2 ducks in 2 spells"
  press_keys(tab, "1 a f")
  expect tab.is_visible("1 spell, with a par of 2") and tab.is_visible(role(:img, "3 of 3 stars"))
  expect tab.stored(:local, progress_key) is none
  expect tab.is_visible("More ponds") and not tab.is_visible("Next pond")
}
