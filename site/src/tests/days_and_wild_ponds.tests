// Playing the Pond of the Day and the wild ponds.
import test_tabs { css, open_blank_tab, open_tab, role }
import ./helpers/playing { choose_pond, follow_hints, press_keys }
import ./helpers/reading { title, wanted }
import ./helpers/saves { progress_key }

with test_tabs

test "the pond of the day goes by the player's own date, and keeps its stars" {
  tab = open_blank_tab()

  // The test's clock says 09:00 UTC on March 1, which is still February in Honolulu.
  tab.set_time_zone("Pacific/Honolulu")
  tab.visit("/")
  choose_pond(tab, "Pond of the Day")
  expect tab.texts(css("hgroup > *")) == ["2027-02-28", "Pond of the Day"]
  follow_hints(tab)
  tab.click("Ponds")
  expect tab.count(css(".outdoors .earned")) == 2 and tab.count(css(".lessons .earned")) == 0
}

test "the next day brings another pond, with its stars still to be earned" {
  tab = open_tab("/?day=2027-02-28")
  yesterday = tab.name_of(css("#wanted"))
  follow_hints(tab)
  expect tab.stored(:local, progress_key) == `{"best":{"2027-02-28":2}}`

  tab.click("More ponds")
  expect tab.count(css(".outdoors .stars")) == 1 and tab.count(css(".earned:not(.prize *)")) == 0
  tab.click(css(".title", text: "Pond of the Day"))
  expect tab.is_visible("2027-03-01") and tab.name_of(css("#wanted")) != yesterday
  follow_hints(tab)
  expect tab.stored(:local, progress_key) == `{"best":{"2027-02-28":2,"2027-03-01":2}}`
}

test "a wild pond is the same for anyone who has its address, and leads on to another" {
  (tab, friend) = (open_tab("/?wild=41"), open_tab("/?wild=41", browser: "friend"))
  pictured = tab.name_of(css("#wanted"))
  expect friend.name_of(css("#wanted")) == pictured
  follow_hints(tab)
  expect tab.is_visible(role(:img, "2 of 3 stars"))
  tab.click("Next pond")
  expect tab.is_visible("Number 42") and tab.name_of(css("#wanted")) != pictured
}

test "the last wild pond saves no stars, and leads round to the first" {
  tab = open_tab("/?wild=999999")
  tab.set_reduced_motion(true)
  expect wanted(tab) == "15 ducks in 3 spells"
  press_keys(tab, "h f h f h f")
  expect tab.is_visible(role(:img, "2 of 3 stars")) and tab.stored(:local, progress_key) is none
  tab.click("Next pond")
  expect title(tab) == "A Wild Pond" and tab.is_visible("Number 1")
}
