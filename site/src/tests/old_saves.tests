// What players' browsers already hold. These texts are written out as the page has saved them, and
// mustn't be changed to suit the code: if one is no longer read, someone has lost their work.
import test_tabs { css, role }
import ./helpers/canvases { pond_drawing }
import ./helpers/opening { open_with }
import ./helpers/playing { cast }
import ./helpers/reading { charms_cast }
import ./helpers/saves { game_key, progress_key, saved_game, sound_key, workshop_key }

with test_tabs

// The lessons are in the book's order, and neighbors have different numbers of stars.
const saved_stars = `{"best":{`
  + `"One Too Many":1,"Four Square":2,"Now You See Them":3,`
  + `"Ducks in Two Rows":1,"Slantwise":2,"Fairy Ring":3,`
  + `"Three’s a Crowd":1,"The Stammer":2,"Butterfly":3,`
  + `"Clock Face":1,"Sunflower":2,"Echo":3,`
  + `"Mind the Rock":1,"Taking Wing":2,"Double Trouble":3,`
  + `"The Garden Wall":1,"Stone Circle":2,"Four Families":3,`
  + `"Oops":1,"It Got Worse":2,"Darkest Before Dawn":3,`
  + `"Standing Room Only":1,"Footsteps on the Path":2,"One Duck":3,`
  + `"2027-01-09":3,"2027-03-01":2}}`

test "every lesson, and the pond of the day, shows the stars that were saved for it" {
  tab = open_with(progress_key, saved_stars, "/")
  expect tab.is_visible(role(:img, "48 stars from lessons")) and tab.is_visible("One Duck")
  tab.click("Ponds")
  for index in 0..24 {
    expect tab.count(css(".lessons a[href$='?lesson={index + 1}'] .earned")) == index % 3 + 1
  }

  expect tab.count(css(".outdoors .earned")) == 2
}

test "a better result changes that pond's saved stars, and keeps all the others" {
  tab = open_with(progress_key, saved_stars, "/?lesson=1")
  cast(tab, 1, :wad)
  expect tab.stored(:local, progress_key)
    == saved_stars.replace(`"One Too Many":1`, `"One Too Many":3`)
}

test "a workshop that was saved opens as it was left" {
  tab = open_with(workshop_key, `"5.21.22.345.1117"`, "/?workshop=open")
  expect charms_cast(tab) == ["wad-quack-eek", "wad-noo-eek", "wad-sop-eek"]
  expect pond_drawing(tab, 5) == "..... ..#.. D...D .D.D. ....."
}

test "a game that was saved opens as it was left, on each kind of pond" {
  (name, address, syllable, charm) = each(
    ("lesson/13", "/?lesson=13", "noo", "wad-noo-eek"),
    ("day/2028-02-29", "/?day=2028-02-29", "eek", "sop-eek-quack-wad"),
    ("flood/drizzle-12", "/?flood=drizzle-012", "noo", "wad-noo-sop"),
    ("wild/1", "/?wild=1", "noo", "quack-noo-wad-noo"),
    ("challenge/b..55.351.0718", "/?challenge=0B..55.351.0718", "noo", "wad-noo-noo"),
  )

  expect charms_cast(open_with(game_key(name), saved_game([(1, syllable)]), address))[1..]
    == [charm]
}

test "a hint that was saved still counts" {
  tab = open_with(game_key("lesson/2"), saved_game([(0, "noo")], had_hint: true), "/?lesson=2")
  cast(tab, 1, :eek)
  expect tab.is_visible(role(:img, "2 stars from lessons"))
}

test "sound that was turned off is still off" {
  expect open_with(sound_key, "false", "/").attribute("Sound", "aria-pressed") == "false"
}
