// Finding a flood, or a game that was left, in "Ponds".
import test_tabs { BrowserTab, css, open_tab, role }
import ../floods/flood { Flood, Grade }
import ./helpers/canvases { pond_drawing, poster_drawing }
import ./helpers/opening { open_with }
import ./helpers/playing {
  cast, cast_all, cast_by_keys, choose_grade, choose_pond, follow_hints, pick, press_keys, solution,
}
import ./helpers/reading { begun, charms_cast, title }
import ./helpers/saves { game_key, progress_key, saved_game }

with test_tabs

// What "Ponds" says of each grade. This opens it, and closes it again.
fn standings(tab: BrowserTab) -> List<Text> {
  tab.click("Ponds")
  said = Grade.all.map(grade => tab.texts(css("#grade-{grade.name} .standing")).join(""))
  tab.click("Close")
  said
}

// The floods that the grades' "Play on" links lead to. This opens "Ponds", and closes it again.
fn play_on(tab: BrowserTab) -> List<Text> {
  tab.click("Ponds")
  expect tab.texts(css(".grade a")) == ["Play on", "Play on", "Play on"]
  names = Grade.all.map(grade => {
    address = tab.attribute(css("#grade-{grade.name} + a"), "href") else panic("it's a link")
    Text(address.cut_text("?flood=").1 else panic("it leads to a flood"))
  })

  tab.click("Close")
  names
}

test "a grade shows how many floods are solved, and the best stars of each" {
  set_time_limit(2m)
  tab = open_tab("/?flood=deluge-1")
  follow_hints(tab)
  expect standings(tab) == [
    "Par 2, 0 of 100 solved, 0 stars",
    "Par 3, 0 of 100 solved, 0 stars",
    "Par 4, 1 of 100 solved, 2 stars",
  ]

  expect tab.is_visible(role(:img, "0 stars from lessons"))
  tab.reload()
  cast_all(tab, solution(:flood(Flood { grade: :deluge, number: 1 })))
  expect standings(tab)[2] == "Par 4, 1 of 100 solved, 3 stars"
  tab.reload()
  follow_hints(tab)
  expect tab.is_visible("With a hint") and standings(tab)[2] == "Par 4, 1 of 100 solved, 3 stars"
}

test "choosing a grade shows its hundred floods with their stars, and there's a way back" {
  saved = `{"best":{"flood/downpour-12":1,"flood/downpour-100":3,"flood/drizzle-13":2}}`
  tab = open_with(progress_key, saved, "/")
  tab.click("Ponds")
  expect tab.count(css(".floods a")) == 0 and tab.count(css(".lessons a")) == 24
  choose_grade(tab, :downpour)
  expect tab.texts(css(".floods b")) == List.filled_by(100, index => "Downpour {index + 1}")
  expect tab.name_of(css(".floods a:nth-child(12)")) == "Downpour 12 1 of 3 stars"
  expect tab.count(css(".floods a:last-child .earned")) == 3 and tab.count(css(".earned")) == 4

  tab.click("All ponds")
  expect tab.count(css(".floods a")) == 0 and tab.count(css(".lessons a")) == 24
  choose_grade(tab, :deluge)
  tab.click(css(".floods a:nth-child(37)"))
  expect title(tab) == "Deluge 37" and not tab.is_visible(role(:dialog))
}

test "the keys alone reach a flood, and the focus is never lost on the way" {
  tab = open_tab("/?flood=downpour-50")
  tab.press_in("Ponds", "enter")
  expect tab.is_focused(css("#grade-downpour"))
  tab.press("enter")
  expect tab.is_focused(css(".floods a:nth-child(50)"))
  tab.press_in("All ponds", "enter")
  expect tab.is_focused(css("#grade-downpour"))

  tab.press_in(css("#grade-drizzle"), "space")
  expect tab.is_focused("All ponds")
  tab.press("enter")
  expect tab.is_focused(css("#grade-drizzle"))
  press_keys(tab, "enter tab tab enter")
  expect title(tab) == "Drizzle 2"
}

test "a lesson, the Pond of the Day and a flood are begun by a spell or a hint, and say so" {
  set_time_limit(2m)
  keys = each("h", "h f")
  tab = open_tab("/")
  expect begun(tab).is_empty()
  for address in ["lesson=13", "day=2027-03-01", "flood=deluge-7"] {
    tab.visit("/?{address}")
    press_keys(tab, keys)
  }

  expect begun(tab) == ["Pond of the Day", "Mind the Rock"]
  expect begun(tab, :deluge) == ["Deluge 7"] and begun(tab, :drizzle).is_empty()
  tab.click("Ponds")
  expect tab.name_of(css("a[href$='?lesson=13']")) == "13 Mind the Rock 0 of 3 stars begun"
  choose_grade(tab, :deluge)
  expect tab.name_of(css(".floods a:nth-child(7)")) == "Deluge 7 0 of 3 stars begun"
  expect tab.is_visible("begun")
}

test "a saved game that its pond wouldn't open with isn't begun, and nor is yesterday's pond" {
  tab = open_tab("/")
  for (name, game) in [
    ("lesson/1", saved_game([(0, "wad")], had_hint: true, turn: 1)),
    ("lesson/2", saved_game([(0, "fizz")], had_hint: true, turn: 1)),
    ("lesson/3", saved_game([], turn: 1)),
    ("lesson/4", `{"changes":[{],"had_hint":true,"turn":1}`),
    ("lesson/13", saved_game([(1, "noo")], turn: 1)),
    ("day/2027-02-28", saved_game([], had_hint: true, turn: 1)),
    ("flood/drizzle-1", saved_game([(4, "noo")], had_hint: true, turn: 1)),
    ("flood/drizzle-2", saved_game([], had_hint: true, turn: 1)),
  ] {
    tab.store(:local, game_key(name), game)
  }

  expect begun(tab) == ["Mind the Rock"] and begun(tab, :drizzle) == ["Drizzle 2"]
}

test "Ponds shows what either tab has played, with no reload" {
  set_time_limit(2m)
  (one, other) = (open_tab("/?lesson=13"), open_tab("/?flood=drizzle-1"))
  for tab in [one, other] { expect begun(tab).is_empty() }
  cast(one, 2, :noo)
  other.click("Hint")
  expect begun(one, :drizzle) == ["Drizzle 1"]
  follow_hints(other)
  for tab in [one, other] {
    expect standings(tab)[0] == "Par 2, 1 of 100 solved, 2 stars"
      and begun(tab, :drizzle).is_empty()
    expect begun(tab) == ["Mind the Rock"]
    tab.click("Ponds")
    expect tab.name_of(css("a[href$='?lesson=13']")) == "13 Mind the Rock 0 of 3 stars begun"
  }
}

test "Play on leads to the begun flood that was played most recently" {
  set_time_limit(2m)
  tab = open_tab("/")
  expect play_on(tab) == ["drizzle-1", "downpour-1", "deluge-1"]
  for flood in [Flood { grade: :downpour, number: 7 }, Flood { grade: :downpour, number: 3 }] {
    tab.visit("/?flood={flood.name()}")
    cast_all(tab, solution(:flood(flood))[..1])
  }

  tab.visit("/?flood=downpour-9")
  expect begun(tab, :downpour) == ["Downpour 3", "Downpour 7"]
  expect play_on(tab) == ["drizzle-1", "downpour-3", "deluge-1"]

  tab.click("Ponds")
  tab.click("Play on: Downpour 3")
  expect title(tab) == "Downpour 3" and not tab.is_visible(role(:dialog))
  tab.click("Undo")
  expect begun(tab, :downpour) == ["Downpour 7"]
  expect play_on(tab) == ["drizzle-1", "downpour-7", "deluge-1"]

  tab.visit("/?flood=downpour-9")
  tab.click("Hint")
  expect begun(tab, :downpour) == ["Downpour 7", "Downpour 9"]
  expect play_on(tab) == ["drizzle-1", "downpour-9", "deluge-1"]
}

test "a flood that has made way for 50 later games isn't begun" {
  set_time_limit(4m)
  tab = open_tab("/?flood=drizzle-5")
  tab.set_frame_rate(2)
  cast_all(tab, solution(:flood(Flood { grade: :drizzle, number: 5 }))[..1])
  for number in 1..=50 {
    tab.visit("/?wild={number}")
    if number == 50 { expect play_on(tab)[0] == "drizzle-5" }
    cast_by_keys(tab, solution(:wild(number))[0])
  }

  expect begun(tab, :drizzle).is_empty() and play_on(tab)[0] == "drizzle-1"
  tab.visit("/?flood=drizzle-5")
  expect charms_cast(tab).size == 1
}

test "choosing another pond drops the half-made change, and draws the new rocks" {
  tab = open_tab("/?lesson=11")
  pick(tab, 5, :eek)
  choose_pond(tab, "Mind the Rock")
  expect not tab.is_visible(role(:dialog)) and tab.is_disabled("Cast")
  expect tab.attribute(css(".tile:first-child"), "aria-pressed") == "true"
  expect pond_drawing(tab, 5) == "..... ..#.. o.D.o .o.o. ....."
  expect poster_drawing(tab, 5) == "..... ..#.. D...D .D.D. ....."
}

// Every Drizzle has three stars, except 40 and 60, which have two.
fn open_near_the_end(address: Str) -> BrowserTab {
  stars = Grade.drizzle.floods().map(flood => {
    "\"flood/drizzle-{flood.number}\":{if flood.number is 40 | 60 { 2 } else { 3 }}"
  })

  tab = open_with(progress_key, `{"best":{?}}`.replace("?", stars.join(",")), address)
  tab.set_reduced_motion(true)
  tab
}

test "once a grade is all solved, a win offers more ponds, and Play on leads to a missing star" {
  tab = open_near_the_end("/")
  expect standings(tab)[0] == "Par 2, 100 of 100 solved, 298 stars"
  tab.click("Ponds")
  tab.click("Play on: Drizzle 40")
  cast_all(tab, solution(:flood(Flood { grade: :drizzle, number: 40 })))
  expect tab.is_visible("More ponds") and not tab.is_visible("Next pond")
  expect standings(tab)[0] == "Par 2, 100 of 100 solved, 299 stars"
  expect play_on(tab)[0] == "drizzle-60"
}

test "Play on opens the flood that's just been solved at its start, with no hint" {
  tab = open_near_the_end("/?flood=drizzle-40")
  follow_hints(tab)
  tab.click("More ponds")
  tab.click("Play on: Drizzle 40")
  expect charms_cast(tab).size == 1
  cast_all(tab, solution(:flood(Flood { grade: :drizzle, number: 40 })))
  expect tab.is_visible(role(:img, "3 of 3 stars"))
}

test "a solved flood's own link, unlike Play on, leaves the win on the screen" {
  tab = open_near_the_end("/?flood=drizzle-40")
  follow_hints(tab)
  tab.click("More ponds")
  choose_grade(tab, :drizzle)
  tab.click(css(".floods a:nth-child(40)"))
  expect tab.is_visible("Just enough ducks!") and not tab.is_visible(role(:dialog))
}
