// What players' browsers already hold. These texts are written out as the page has saved them, and
// mustn't be changed to suit the code: if one is no longer read, someone has lost their work.
import test_tabs { css, role }
import ./helpers/canvases { pond_drawing }
import ./helpers/opening { open_with }
import ./helpers/playing { cast }
import ./helpers/reading { charms_cast }
import ./helpers/saves {
  game_key, progress_key, saved_game, sound_key, store_49_games, workshop_key,
}

with test_tabs

// The lessons are in the book's order, and neighbors have different numbers of stars.
const saved_stars = `{"best":{`
  + `"One Too Many":1,"Four Square":2,"Now You See Them":3,`
  + `"Ducks in Two Rows":1,"Slantwise":2,"Fairy Ring":3,`
  + `"Three’s a Crowd":1,"The Stammer":2,"Butterfly":3,`
  + `"Clock Face":1,"Sunflower":2,"Echo":3,`
  + `"Mind the Rock":1,"Taking Wing":2,"Double Trouble":3,`
  + `"The Garden Wall":1,"Stone Circle":2,"Four Families":3,`
  + `"Oops":1,"It Got Worse":2,"Darkest Before Dawn":3,`
  + `"Standing Room Only":1,"Footsteps on the Path":2,"One Duck":3,`
  + `"2027-01-09":3,"2027-03-01":2}}`

test "every lesson, and the pond of the day, shows the stars that were saved for it" {
  tab = open_with(progress_key, saved_stars, "/")
  expect tab.is_visible(role(:img, "48 stars from lessons")) and tab.is_visible("One Duck")
  tab.click("Ponds")
  for index in 0..24 {
    expect tab.count(css(".lessons a[href$='?lesson={index + 1}'] .earned")) == index % 3 + 1
  }

  expect tab.count(css(".outdoors .earned")) == 2
}

test "a better result changes that pond's saved stars, and keeps all the others" {
  tab = open_with(progress_key, saved_stars, "/?lesson=1")
  cast(tab, 1, :wad)
  expect tab.stored(:local, progress_key)
    == saved_stars.replace(`"One Too Many":1`, `"One Too Many":3`)
}

test "a workshop that was saved opens as it was left" {
  tab = open_with(workshop_key, `"5.21.22.345.1117"`, "/?workshop=open")
  expect charms_cast(tab) == ["wad-quack-eek", "wad-noo-eek", "wad-sop-eek"]
  expect pond_drawing(tab, 5) == "..... ..#.. D...D .D.D. ....."
}

test "a game that was saved opens as it was left, on each kind of pond" {
  (name, address, syllable, charm) = each(
    ("lesson/13", "/?lesson=13", "noo", "wad-noo-eek"),
    ("day/2028-02-29", "/?day=2028-02-29", "eek", "sop-eek-quack-wad"),
    ("flood/drizzle-12", "/?flood=drizzle-012", "noo", "wad-noo-sop"),
    ("wild/1", "/?wild=1", "noo", "quack-noo-wad-noo"),
    ("challenge/b..55.351.0718", "/?challenge=0B..55.351.0718", "noo", "wad-noo-noo"),
  )

  expect charms_cast(open_with(game_key(name), saved_game([(1, syllable)]), address))[1..]
    == [charm]
}

test "a hint that was saved still counts" {
  tab = open_with(game_key("lesson/2"), saved_game([(0, "noo")], had_hint: true), "/?lesson=2")
  cast(tab, 1, :eek)
  expect tab.is_visible(role(:img, "2 stars from lessons"))
}

test "a saved game that's damaged, illegal or finished is ignored, and so is its hint" {
  set_time_limit(2m)
  game = each(
    "\{\"changes\":[",
    saved_game([(0, "moo")], had_hint: true),
    saved_game([(0, "noo"), (0, "fizz")], had_hint: true),
    saved_game([(0, "noo"), (0, "noo")], had_hint: true),
    saved_game([(-1, "noo")], had_hint: true),
    saved_game([(0, "noo"), (0, "eek")], had_hint: true),
    saved_game([(0, "noo"), (0, "eek"), (0, "sop")], had_hint: true),
  )

  tab = open_with(game_key("lesson/2"), game, "/?lesson=2")
  expect charms_cast(tab) == ["wad-quack"] and tab.is_visible(role(:img, "0 stars from lessons"))
  cast(tab, 1, :noo)
  cast(tab, 1, :eek)
  expect tab.is_visible(role(:img, "3 stars from lessons"))
}

test "another pond's damaged game doesn't stop this one from being kept" {
  other = each("nonsense", `{"changes":[],"had_hint":true,"turn":9223372036854775807}`)
  tab = open_with(game_key("wild/1"), other, "/?lesson=2")
  cast(tab, 1, :noo)
  tab.reload()
  expect charms_cast(tab) == ["wad-quack", "noo-quack"]
}

test "games that were saved with no spell and no hint push no other out" {
  tab = open_with(game_key("lesson/2"), saved_game([(0, "noo")], had_hint: true), "/?lesson=13")
  store_49_games(tab, "wild/", [])
  cast(tab, 2, :noo)
  tab.visit("/?lesson=2")
  expect charms_cast(tab) == ["wad-quack", "noo-quack"]
  expect tab.stored_keys(:local) == [game_key("lesson/13"), game_key("lesson/2")]
}

test "sound that was turned off is still off" {
  expect open_with(sound_key, "false", "/").attribute("Sound", "aria-pressed") == "false"
}
