import test_tabs { css, open_tab }
import ./looking { pond_drawing, poster_drawing }

with test_tabs

test "the page opens on one duck, with the wanted flock pictured and marked by lily pads" {
  tab = open_tab("/")
  expect pond_drawing(tab, 5) == "..... ..... .oDo. ..... ....."
  expect poster_drawing(tab, 5) == "..... ..... .D.D. ..... ....."
  expect tab.texts(css("figcaption")) == ["2 ducks in 1 spell"]
}
