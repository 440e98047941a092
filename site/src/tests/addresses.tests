// Which pond an address opens, and which addresses are refused.
import test_tabs { BrowserTab, css, open_tab }
import ./helpers/playing { cast, copy_code }
import ./helpers/reading { charms_cast, title, wanted, was_refused }

with test_tabs

test "of two kinds of pond in one address, the same one wins whichever is written first" {
  set_time_limit(2m)
  kinds = [
    ("lesson=2", "Four Square"),
    ("day=2027-01-09", "Pond of the Day"),
    ("wild=1", "A Wild Pond"),
    ("challenge=5.21.22.345.1117", "A Challenge"),
    ("workshop=open", "The Workshop"),
    ("flood=drizzle-1", "Drizzle 1"),
  ]

  rank = each(0..5)
  (winner, shown) = kinds[rank]
  for (loser, _) in kinds[rank + 1..] {
    for query in ["{winner}&{loser}", "{loser}&{winner}"] {
      expect title(open_tab("/?{query}")) == shown
    }
  }
}

test "the workshop's address needs no value, but gives way to a challenge" {
  expect title(open_tab("/?workshop=")) == "The Workshop"
  expect title(open_tab("/?workshop=open&challenge=b..55.351.0718")) == "A Challenge"
}

test "an address that names no kind of pond opens a lesson, with no warning" {
  tab = open_tab("/?duck=1")
  expect title(tab) == "One Too Many" and tab.count(css(".toast")) == 0
}

test "a mistyped pond is refused, even if the address has a good one after it" {
  expect was_refused(open_tab("/?lesson=duck&flood=drizzle-1"))
}

test "a mistyped address says so, and opens a lesson anyway" {
  tab = open_tab(
    each(
      "/?lesson=0",
      "/?lesson=25",
      "/?lesson=duck",
      "/?wild=0",
      "/?wild=1000000",
      "/?day=2027-02-30",
    )
  )
  expect was_refused(tab)
}

test "a flood's address with no such grade or number gets the warning" {
  tab = open_tab("/?flood={each("drizzle-0", "drizzle-101", "deluge", "storm-1", "")}")
  expect was_refused(tab)
}

test "a challenge that's cut short, or has no ducks to show, is refused" {
  tab = open_tab(each("/?challenge=5.21.22.34", "/?challenge=5..22.34.13"))
  expect was_refused(tab)
}

fn workshop_with_seven_ducks() -> BrowserTab {
  tab = open_tab("/?workshop=open")
  tab.set_frame_rate(2)
  cast(tab, 1, :sop)
  cast(tab, 2, :dab)
  tab
}

fn poster_for(tab: BrowserTab, code: Str) -> Text {
  tab.visit("/?challenge={code}")
  wanted(tab)
}

fn is_refused(tab: BrowserTab, code: Str) -> Bool {
  tab.visit("/?challenge={code}")
  was_refused(tab)
}

test "a copied link opens its puzzle, and every shorter beginning of its code is refused" {
  set_time_limit(2m)
  tab = workshop_with_seven_ducks()
  code = copy_code(tab)
  tab.click("Try it yourself")
  expect tab.address() == "/?challenge={code}"
  expect poster_for(tab, code) == "7 ducks in 2 spells"
  for size in 0..code.size { expect is_refused(tab, code[..size]) }
}

test "a copied link is refused if any one character becomes one that means something in a URL" {
  set_time_limit(2m)
  tab = workshop_with_seven_ducks()
  code = copy_code(tab)
  for at in 0..code.size {
    // A percent sign can make one character of three, so it's tried everywhere.
    for wrong in ["%", ["#", "&", "+", " ", "é"][at % 5]] {
      expect is_refused(tab, "{code[..at]}{wrong}{code[at + 1..]}")
    }
  }
}

test "links that were sent without a check open as they always have" {
  tab = open_tab("/")
  expect poster_for(tab, "b..55.351.0718") == "7 ducks in 2 spells"
  expect poster_for(tab, "b..55.351.07") == "3 ducks in 1 spell"
}

test "a challenge's new link and its old one have the same game" {
  tab = workshop_with_seven_ducks()
  tab.click("Try it yourself")
  cast(tab, 1, :sop)
  tab.visit("/?challenge=b..55.351.0718")
  expect charms_cast(tab) == ["wad-eek-noo", "sop-eek-noo"]

  // This one has the same start and the same first spell, but it's another puzzle.
  tab.visit("/?challenge=b..55.351.0714")
  expect tab.is_visible("A Challenge") and charms_cast(tab) == ["wad-eek-noo"]
}
