// Finding a flood, or a game that was left, in "Ponds".
import test_tabs { BrowserTab, css, open_blank_tab, open_tab, role }
import ./floods/flood { Flood, Grade }
import ./floods/puzzles { flood_puzzle }
import ./playing { cast, follow_hints }

with test_tabs

fn choose_grade(tab: BrowserTab, grade: Grade) { tab.click(css("#grade-{grade.name}")) }

// What "Ponds" says of each grade. This opens it, and closes it again.
fn standings(tab: BrowserTab) -> List<Text> {
  tab.click("Ponds")
  said = Grade.all.map(grade => tab.texts(css("#grade-{grade.name} .standing > *")).join(", "))
  tab.click("Close")
  said
}

fn cast_recipe(tab: BrowserTab, flood: Flood, spells: Int) {
  for change in flood_puzzle(flood).recipe.changes()[..spells] {
    cast(tab, change.slot + 1, change.syllable)
  }
}

test "a grade shows how many floods are solved, and the best stars of each" {
  set_time_limit(2m)
  tab = open_tab("/?flood=deluge-1")
  follow_hints(tab)
  expect standings(tab) == [
    "Par 2, 0 of 100 solved, 0 stars",
    "Par 3, 0 of 100 solved, 0 stars",
    "Par 4, 1 of 100 solved, 2 stars",
  ]

  expect tab.is_visible(role(:img, "0 stars from lessons"))
  tab.reload()
  cast_recipe(tab, Flood { grade: :deluge, number: 1 }, 4)
  expect standings(tab)[2] == "Par 4, 1 of 100 solved, 3 stars"
  tab.reload()
  follow_hints(tab)
  expect tab.is_visible("With a hint") and standings(tab)[2] == "Par 4, 1 of 100 solved, 3 stars"
}

test "choosing a grade shows its hundred floods with their stars, and there's a way back" {
  tab = open_blank_tab()
  saved = `{"best":{"flood/downpour-12":1,"flood/downpour-100":3,"flood/drizzle-13":2}}`
  tab.store(:local, "too-many-ducks.progress", saved)
  tab.visit("/")
  tab.click("Ponds")
  expect tab.count(css(".floods a")) == 0 and tab.count(css(".lessons a")) == 24
  choose_grade(tab, :downpour)
  expect tab.texts(css(".floods b")) == List.filled_by(100, index => "Downpour {index + 1}")
  expect tab.name_of(css(".floods a:nth-child(12)")) == "Downpour 12 1 of 3 stars"
  expect tab.count(css(".floods a:last-child .earned")) == 3 and tab.count(css(".earned")) == 4

  tab.click("All ponds")
  expect tab.count(css(".floods a")) == 0 and tab.count(css(".lessons a")) == 24
  choose_grade(tab, :deluge)
  tab.click(css(".floods a:nth-child(37)"))
  expect tab.texts(css("hgroup h2")) == ["Deluge 37"] and not tab.is_visible(role(:dialog))
}

test "the keys alone reach a flood, and the focus is never lost on the way" {
  tab = open_tab("/?flood=downpour-50")
  tab.press_in("Ponds", "enter")
  expect tab.is_focused(css("#grade-downpour"))
  tab.press("enter")
  expect tab.is_focused(css(".floods a:nth-child(50)"))
  tab.press_in("All ponds", "enter")
  expect tab.is_focused(css("#grade-downpour"))

  tab.press_in(css("#grade-drizzle"), "space")
  expect tab.is_focused("All ponds")
  tab.press("enter")
  expect tab.is_focused(css("#grade-drizzle"))
  for key in ["enter", "tab", "tab", "enter"] { tab.press(key) }
  expect tab.texts(css("hgroup h2")) == ["Drizzle 2"]
}
