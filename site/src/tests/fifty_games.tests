// The 50 games that were played most recently are kept, and older ones are pushed out.
import test_tabs { BrowserTab, css, open_blank_tab, open_tab }
import ../floods/flood { Flood, Grade }
import ./helpers/opening { open_with }
import ./helpers/playing { cast, cast_by_keys, choose_grade, choose_pond, press_keys, solution }
import ./helpers/reading { begun, charms_cast }
import ./helpers/saves { game_key, saved_game, store_49_games }

with test_tabs

test "the game that was played longest ago makes way for the 51st" {
  set_time_limit(4m)
  tab = open_blank_tab()
  tab.set_frame_rate(2)
  for number in 1..=51 {
    tab.visit("/?wild={number}")
    cast_by_keys(tab, solution(:wild(number))[0])
  }

  tab.visit("/?wild=1")
  expect charms_cast(tab).size == 1
  tab.visit("/?wild=2")
  expect charms_cast(tab).size == 2
}

// Leaves lesson 2 with a hint and a spell, and then plays in each of Drizzle 1 to 50.
fn open_after_fifty_floods(play: fn(BrowserTab, Flood)) -> BrowserTab {
  tab = open_tab("/?lesson=2")
  tab.set_reduced_motion(true)
  tab.set_frame_rate(2)
  press_keys(tab, "h f")
  for flood in Grade.drizzle.floods()[..50] {
    tab.visit("/?flood={flood.name()}")
    play(tab, flood)
  }

  tab.visit("/?lesson=2")
  tab
}

test "50 games whose only spell was undone push no other out" {
  set_time_limit(4m)
  tab = open_after_fifty_floods((player, flood) => {
    cast_by_keys(player, solution(:flood(flood))[0])
    player.click("Undo")
  })

  expect charms_cast(tab) == ["wad-quack", "noo-quack"]
  expect begun(tab) == ["Four Square"]
  cast(tab, 1, :eek)
  expect tab.is_visible("With a hint")
}

test "50 games that have only a hint do push the oldest out" {
  set_time_limit(4m)
  tab = open_after_fifty_floods((player, _) => player.press("h"))
  expect charms_cast(tab) == ["wad-quack"]
  tab.click("Ponds")
  choose_grade(tab, :drizzle)
  expect tab.count(css(".floods .begun")) == 50
}

test "games that were saved with no spell and no hint push no other out" {
  tab = open_with(game_key("lesson/2"), saved_game([(0, "noo")], had_hint: true), "/?lesson=13")
  store_49_games(tab, "wild/", [])
  cast(tab, 2, :noo)
  tab.visit("/?lesson=2")
  expect charms_cast(tab) == ["wad-quack", "noo-quack"]
  expect tab.stored_keys(:local) == [game_key("lesson/13"), game_key("lesson/2")]
}

test "an illegal game is one of the 50 though it isn't begun, and an unreadable one is neither" {
  (change, marked) = each(((7, "noo"), "Mind the Rock"), ((0, "moo"), "Four Square, Mind the Rock"))

  tab = open_tab("/?lesson=2")
  press_keys(tab, "1 w f")
  store_49_games(tab, "flood/drizzle-", [change])
  tab.visit("/?lesson=13")
  press_keys(tab, "2 w f")
  expect begun(tab).join(", ") == marked and begun(tab, :drizzle).is_empty()
  expect is_kept(tab, "lesson/2") == (change.1 == "moo")
}

// Lesson 2 is the oldest of 50 games, and has a hint and two spells. The rest are wild ponds.
fn open_with_fifty_games(address: Str) -> BrowserTab {
  tab = open_tab("/?lesson=2")
  tab.click("Hint")
  tab.click("Cast")
  cast(tab, 1, :sop)
  store_49_games(tab, "wild/", [], had_hint: true)
  tab.visit(address)
  tab
}

fn is_kept(tab: BrowserTab, name: Str) -> Bool { tab.stored(:local, game_key(name)) is not none }

test "a cast, Undo, Restart or another hint is playing, and opening a pond or picking isn't" {
  set_time_limit(2m)
  tab = open_with_fifty_games("/?lesson=2")
  keys = each("a f", "u", "r", "h", "a")
  press_keys(tab, keys)
  choose_pond(tab, "Mind the Rock")
  cast(tab, 2, :noo)
  was_played = keys != "a"
  expect is_kept(tab, "lesson/2") == was_played and is_kept(tab, "wild/1") != was_played
  expect tab.stored_keys(:local).size == 50
}

test "a game that was pushed out stays gone when the spell that pushed it is undone" {
  tab = open_with_fifty_games("/?lesson=13")
  cast(tab, 2, :noo)
  tab.click("Undo")
  expect tab.stored_keys(:local).size == 49
  choose_pond(tab, "Four Square")
  expect charms_cast(tab) == ["wad-quack"]
}

test "no game makes way for a solved pond, the workshop, or a game that couldn't be saved" {
  tab = open_with_fifty_games("/?lesson=1")
  cast(tab, 1, :wad)
  choose_pond(tab, "The Workshop")
  cast(tab, 1, :sop)
  choose_pond(tab, "Mind the Rock")
  tab.set_storage_full(true)
  cast(tab, 2, :noo)
  expect tab.stored_keys(:local).count(key => key.starts_with(game_key(""))) == 50
  expect is_kept(tab, "lesson/2")
}
