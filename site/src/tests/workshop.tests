import test_tabs { BrowserTab, css, open_tab, role, wait }
import ../paint/layout { Layout }
import ../rules/squares { Square }
import ./helpers/canvases { pond_drawing, poster_drawing }
import ./helpers/playing { cast, charms_cast, choose_pond, pick, tally }

with test_tabs

fn small_workshop() -> BrowserTab {
  tab = open_tab("/?workshop=open")
  tab.set_reduced_motion(true)
  tab.click("7")
  tab
}

fn click_square(tab: BrowserTab, x: Int, y: Int) {
  at = Layout { side: 7 }.center(Square { x, y })
  pixel = tab.bounding_box(css("#pond")).width / 1000.0
  tab.point_at(css(".stage"), at.x * pixel, at.y * pixel)
  tab.pointer_down()
  tab.pointer_up()
}

test "a pond that's set out and cast on becomes a friend's puzzle" {
  tab = small_workshop()
  click_square(tab, 1, 1)
  tab.click("Rocks")
  click_square(tab, 4, 3)
  click_square(tab, -1, 3)
  cast(tab, 3, :dab)
  expect pond_drawing(tab, 7) == "....... D.D.... ..D.... ..D.#.. ....D.. ....... ......."

  tab.click("Copy the link")
  (_, query) = (tab.copied() else "").cut('?')
  friend = open_tab("/?{query else ""}", browser: "friend")
  expect poster_drawing(friend, 7) == "....... D.D.... ..D.... ..D.#.. ....D.. ....... ......."
  expect friend.count(css(".choice")) == 4
  cast(friend, 3, :dab)
  wait(2s)
  expect friend.is_visible(role(:img, "3 of 3 stars"))
}

test "the pond can't be rearranged under a spell, or in a lesson" {
  tab = small_workshop()
  cast(tab, 3, :sop)
  click_square(tab, 0, 0)
  expect tally(tab) == "3 ducks" and charms_cast(tab).size == 2
  tab.visit("/?lesson=4")
  click_square(tab, 0, 0)
  expect tally(tab) == "1 of 8 lily pads filled"
}

test "the workshop's spells outlast a visit to another pond, and a reload" {
  tab = small_workshop()
  cast(tab, 3, :sop)
  tab.click("Try it yourself")
  expect tab.is_visible("A Challenge") and charms_cast(tab) == ["wad-eek-noo"]
  tab.back()
  expect charms_cast(tab) == ["wad-eek-noo", "wad-eek-sop"]
  tab.reload()
  expect charms_cast(tab) == ["wad-eek-noo", "wad-eek-sop"]
}

test "the workshop's pond follows the player to no other, and is still there afterward" {
  tab = small_workshop()
  click_square(tab, 0, 0)
  address = each("/?lesson=4", "/?day=2027-03-01", "/?wild=41", "/?challenge=5.21.22.345.1117")
  tab.visit(address)
  stranger = open_tab(address, browser: "stranger")
  expect tab.screen() == stranger.screen()
  expect tab.name_of(css("#pond")).starts_with("The pond, with 1 duck at")
  expect tab.count(css(".placer")) == 0 and tab.count(css(".workbench")) == 0

  tab.visit("/?workshop=open")
  expect tab.name_of(css("#pond")) == "The pond, with 2 ducks at row 1 column 1, row 4 column 4"
  expect tab.count(css(".placer")) == 1 and tab.count(css(".workbench")) == 1
}

test "shortening the charm drops a change to a syllable that's gone" {
  tab = small_workshop()
  tab.click("5")
  pick(tab, 5, :dab)
  tab.click("2")
  tab.press("f")
  expect charms_cast(tab) == ["wad-eek"] and tab.is_disabled("Cast")
}

test "the arrow keys and Space set out ducks too" {
  tab = small_workshop()
  for key in ["up", "up", "up", "up", "up", "right", "space"] { tab.press_in(css(".placer"), key) }
  expect tab.name_of(css("#pond")) == "The pond, with 2 ducks at row 1 column 5, row 4 column 4"
  for key in ["left", "left", "down", "space"] { tab.press_in(css(".placer"), key) }
  expect tab.name_of(css("#pond"))
    == "The pond, with 3 ducks at row 1 column 5, row 2 column 3, row 4 column 4"
  tab.click("Back to one duck")
  expect tally(tab) == "1 duck"
}

test "the workshop says why a series can't be a challenge" {
  tab = small_workshop()
  tab.click("2")
  cast(tab, 1, :eek)
  expect tab.has_text(css(".workbench"), "has to end with some ducks")

  // With its second and third syllables the same, this charm only moves the duck back and forth.
  tab.click("Restart")
  tab.click("3")
  cast(tab, 3, :eek)
  tab.press("1")
  for key in ["d", "a", "d", "a", "d", "a", "w"] {
    tab.press(key)
    tab.press("f")
  }

  expect tab.is_visible("Spells: 8") and tab.is_visible("Copy the link")
  cast(tab, 1, :eek)
  expect tab.is_visible("A challenge can have 8 spells at most.")
    and not tab.is_visible("Copy the link")
}

test "a tab that was left open doesn't save its old pond over another tab's work" {
  (left_open, busy) = (small_workshop(), small_workshop())
  click_square(busy, 0, 0)
  cast(busy, 3, :sop)
  cast(left_open, 1, :dab)
  busy.reload()
  expect charms_cast(busy) == ["wad-eek-noo", "wad-eek-sop", "dab-eek-sop"]
  busy.click("Restart")
  expect busy.name_of(css("#pond")) == "The pond, with 2 ducks at row 1 column 1, row 4 column 4"
}

test "ducks and rocks that went with a smaller pond, or the eraser, can be put back" {
  tab = small_workshop()
  click_square(tab, 0, 0)
  tab.click("15")
  tab.click("Rocks")
  for key in ["left", "left", "left", "left", "left", "left", "space"] {
    tab.press_in(css(".placer"), key)
  }

  made = `"f.27.4477.351."`
  expect tab.stored(:local, "too-many-ducks.workshop") == made
  tab.click(each("7", "Back to one duck"))
  tab.click("15")
  expect tab.stored(:local, "too-many-ducks.workshop") != made
  tab.click("Put it back")
  expect tab.stored(:local, "too-many-ducks.workshop") == made and tab.is_disabled("Put it back")
}

test "a lesson's game doesn't come into the workshop to be put back" {
  tab = open_tab("/?lesson=13")
  cast(tab, 2, :noo)
  choose_pond(tab, "The Workshop")
  expect tab.name_of(css("#pond")) == "The pond, with 1 duck at row 6 column 6"
  expect charms_cast(tab) == ["wad-eek-noo"] and tab.is_disabled("Put it back")
}
