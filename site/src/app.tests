// The page as a whole. Its other tests are in tests/, with a file for each subject.
import test_tabs { css, open_tab }
import ./tests/helpers/canvases { pond_drawing, poster_drawing }
import ./tests/helpers/reading { wanted }

with test_tabs

test "the page opens on one duck, with the wanted flock pictured and marked by lily pads" {
  tab = open_tab("/")
  expect pond_drawing(tab, 5) == "..... ..... .oDo. ..... ....."
  expect poster_drawing(tab, 5) == "..... ..... .D.D. ..... ....."
  expect wanted(tab) == "2 ducks in 1 spell"
}

test "the sound can be turned off, and stays off" {
  tab = open_tab("/")
  expect tab.attribute("Sound", "aria-pressed") == "true"
  tab.click("Sound")
  tab.reload()
  expect tab.attribute("Sound", "aria-pressed") == "false"
}

test "clicking and pressing at random never breaks the page" {
  set_time_limit(2m)
  tab = open_tab(each("/", "/?lesson=17", "/?workshop=open"))
  tab.set_frame_rate(4)
  tab.run_random_steps(40)
  expect tab.is_visible(css("#pond"))
}
