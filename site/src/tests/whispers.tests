// A whisper changes the workshop's charm, and nothing else.
import test_tabs { BrowserTab, css, open_tab, role }
import ./helpers/opening { open_workshop }
import ./helpers/playing { cast, pick, press_keys, whisper }
import ./helpers/reading { charms_cast, ducks, rocks, wanted }

with test_tabs

const lone_duck = "The pond, with 1 duck at row 6 column 6"
const challenge = "/?challenge=12-640-b..55.021.27"

fn tiles(tab: BrowserTab) -> Text {
  List
    .filled_by(tab.count(css(".tile")), slot => {
      (_, syllable) = tab.name_of(css("#tile-{slot}")).cut_text(": ")
      "{syllable else panic("a tile names its syllable")}"
    })
    .join("-")
}

// Both the tiles and the spellbook's only row have this charm.
fn starts_with_charm(tab: BrowserTab, charm: Str) -> Bool {
  tiles(tab) == charm and charms_cast(tab) == [charm] and tab.is_visible("Spells: 0")
}

test "a whisper changes the charm, moves no duck and counts no spell" {
  tab = open_workshop()
  expect tab.is_disabled("Whisper")
  whisper(tab, 1, :fizz)
  expect starts_with_charm(tab, "fizz-eek-noo") and ducks(tab) == lone_duck
  expect tab.is_disabled("Whisper") and tab.is_disabled("Cast")

  before = tab.screen()
  tab.press("g")
  expect tab.screen() == before
}

test "a challenge starts from the whispered charm, and offers nothing that was whispered away" {
  tab = open_workshop()
  press_keys(tab, "1 q g 2 e g 3 x f")
  expect tab.is_visible("Spells: 1") and charms_cast(tab) == ["fizz-pip-noo", "fizz-pip-sop"]
  expect ducks(tab) == "The pond, with 3 ducks at row 5 column 5, row 5 column 7, row 7 column 6"

  tab.click("Try it yourself")
  expect tab.address() == challenge and charms_cast(tab) == ["fizz-pip-noo"]
  expect wanted(tab) == "3 ducks in 1 spell"
  expect tab.count(css(".choice")) == 4
  for offered in ["fizz, up and left", "noo, up", "pip, up and right", "sop, down"] {
    expect tab.is_visible("Say {offered}")
  }
}

test "Undo takes back a spell, and not the whisper before it" {
  tab = open_workshop()
  whisper(tab, 1, :eek)
  expect starts_with_charm(tab, "eek-eek-noo")
  cast(tab, 3, :sop)
  expect ducks(tab) == "The pond, with 1 duck at row 7 column 6"
  tab.click("Undo")
  expect starts_with_charm(tab, "eek-eek-noo") and ducks(tab) == lone_duck
  expect tab.is_disabled("Undo") and tab.is_disabled("Restart")
}

test "a whisper outlasts a placed rock and a reload, and shows in another tab" {
  set_time_limit(2m)
  tab = open_workshop()
  whisper(tab, 1, :fizz)
  tab.click("Rocks")
  tab.focus(css(".placer"))
  press_keys(tab, "up up up up up up left left left left left space")
  tab.reload()
  rock = "11 by 11, with 1 rock at row 1 column 1"
  expect starts_with_charm(tab, "fizz-eek-noo") and rocks(tab) == rock

  whisper(open_workshop(), 3, :dab)
  expect starts_with_charm(tab, "fizz-eek-dab") and ducks(tab) == lone_duck and rocks(tab) == rock
}

test "two tabs that each have a syllable picked keep each other's whispers" {
  set_time_limit(2m)
  (one, other) = (open_workshop(), open_workshop())
  pick(one, 1, :fizz)
  pick(other, 2, :pip)
  one.press("g")

  // The other tab's pick was made for the old charm, so it's dropped.
  other.press("g")
  expect starts_with_charm(other, "fizz-eek-noo")
  whisper(other, 2, :pip)
  expect starts_with_charm(one, "fizz-pip-noo") and starts_with_charm(other, "fizz-pip-noo")
}

test "only another length or the eraser takes a whispered charm away, and it can be put back" {
  tab = open_workshop()
  whisper(tab, 1, :fizz)
  whisper(tab, 2, :pip)
  tab.click("7")
  tab.click("3")
  expect starts_with_charm(tab, "fizz-pip-noo") and rocks(tab) == "7 by 7, with no rocks"
  tab.click("4")
  expect starts_with_charm(tab, "wad-eek-noo-sop")
  tab.click("Put it back")
  expect starts_with_charm(tab, "fizz-pip-noo") and rocks(tab) == "11 by 11, with no rocks"
  tab.click("Back to one duck")
  expect starts_with_charm(tab, "wad-eek-noo")
  tab.click("Put it back")
  expect starts_with_charm(tab, "fizz-pip-noo")
}

test "nothing can be whispered under a spell, until it's taken back" {
  tab = open_workshop()
  cast(tab, 3, :sop)
  pick(tab, 1, :fizz)
  expect tab.is_disabled("Whisper") and tab.is_enabled("Cast")
  expect tab.is_visible("Restart to move the ducks and rocks, or to whisper.")
  before = tab.screen()
  tab.press("g")
  expect tab.screen() == before

  tab.click(each("Undo", "Restart"))
  whisper(tab, 1, :fizz)
  expect starts_with_charm(tab, "fizz-eek-noo") and ducks(tab) == lone_duck
}

test "no other pond has Whisper, and G does nothing there" {
  set_time_limit(2m)
  (address, key) = each(
    ("/?lesson=2", "w"),
    ("/?flood=drizzle-1", "x"),
    ("/?wild=1", "w"),
    ("/?day=2027-01-09", "e"),
    (challenge, "w"),
  )

  tab = open_tab(address)
  expect tab.is_visible("Cast") and not tab.is_visible("Whisper")
  tab.press(key)
  expect tab.is_enabled("Cast")
  before = tab.screen()
  tab.press("g")
  expect tab.screen() == before
}

test "G leaves a lesson's syllable only picked, and doesn't begin the lesson" {
  tab = open_tab("/?lesson=2")
  pick(tab, 1, :noo)
  tab.press("g")
  expect tiles(tab) == "noo-quack" and tab.is_enabled("Cast") and charms_cast(tab) == ["wad-quack"]
  tab.click("Ponds")
  expect tab.is_visible("Four Square") and not tab.is_visible("begun")
}

test "the focus goes to the whispered syllable from a button that the whisper disables" {
  set_time_limit(2m)
  (button, key) = each(("Whisper", "enter"), ("Whisper", "g"), ("Cast", "g"), ("Put it back", "g"))
  tab = open_workshop()
  tab.click("7")
  pick(tab, 2, :pip)
  tab.press_in(button, key)
  expect tab.is_focused("Syllable 2: pip") and starts_with_charm(tab, "wad-pip-noo")
}

test "G leaves the focus and the cursor on the pond" {
  tab = open_workshop()
  tab.focus(css(".placer"))
  press_keys(tab, "up up 1 q g space")
  expect starts_with_charm(tab, "fizz-eek-noo")
  expect ducks(tab) == "The pond, with 2 ducks at row 5 column 6, row 6 column 6"
}

test "How to play tells of whispers, and lists their key" {
  tab = open_workshop()
  tab.click("How to play")
  expect tab.has_text(role(:dialog), "No duck moves, and no spell is counted.")
  expect tab.has_text(css(".keys"), "Whisper, in the workshop")
  expect tab.texts(css(".keys kbd")).has("G")
}
