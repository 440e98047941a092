// Playing the lessons.
import test_tabs { css, open_tab, role }
import ../lessons/book { lessons }
import ./helpers/playing { cast_all }

with test_tabs

test "every lesson can be played through with the page's own buttons" {
  set_time_limit(4m)
  tab = open_tab("/")
  tab.set_reduced_motion(true)
  tab.set_frame_rate(2)
  for number, lesson in lessons {
    if number > 0 { tab.click("Next pond") }
    cast_all(tab, lesson.puzzle().recipe.changes())
  }

  expect tab.is_visible(role(:img, "72 stars from lessons"))
  expect tab.has_text(css(".remark"), "That’s the last lesson")
  tab.click("Next pond")
  expect tab.is_visible("A Wild Pond")
}
