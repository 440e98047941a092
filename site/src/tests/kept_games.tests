// A pond that's left unfinished opens as it was left.
import random { Rng }
import test_tabs { BrowserTab, css, open_blank_tab, open_tab, role, wait }
import time
import ../floods/flood { Flood, Grade }
import ../game { Game }
import ../outing { Outing, Place }
import ../rules/charm { Change, spelling }
import ./helpers/playing { cast, cast_by_keys, choose_grade, choose_pond, press_keys, solution }
import ./helpers/reading { begun, charms_cast, ducks }
import ./helpers/saves { game_key, store_49_games }

with test_tabs

test "a reload keeps the spells and the hint, until the pond is left solved" {
  tab = open_tab("/?lesson=2")
  tab.click("Hint")
  tab.click("Cast")
  tab.reload()
  expect charms_cast(tab) == ["wad-quack", "noo-quack"]
  expect ducks(tab) == "The pond, with 2 ducks at row 2 column 3, row 3 column 3"
  cast(tab, 1, :eek)
  wait(2s)
  expect tab.is_visible(role(:img, "2 of 3 stars")) and tab.is_visible("With a hint")

  tab.reload()
  expect charms_cast(tab) == ["wad-quack"]
  cast(tab, 1, :noo)
  cast(tab, 1, :eek)
  wait(2s)
  expect tab.is_visible(role(:img, "3 of 3 stars")) and tab.is_visible("Without a hint")
}

test "a hint is kept with no spell cast, but the syllable that it picked isn't" {
  tab = open_tab("/?lesson=2")
  tab.click("Hint")
  tab.reload()
  expect tab.is_disabled("Cast") and tab.is_visible("Syllable 1: wad")
  cast(tab, 1, :noo)
  tab.click("Restart")
  tab.reload()
  cast(tab, 1, :noo)
  cast(tab, 1, :eek)
  wait(2s)
  expect tab.is_visible(role(:img, "2 of 3 stars"))
}

test "a game outlasts visits to other ponds, and Undo still reaches its start" {
  tab = open_tab("/?lesson=13")
  cast(tab, 2, :noo)
  tab.visit("/?wild=1")
  choose_pond(tab, "The Workshop")
  choose_pond(tab, "Mind the Rock")
  expect ducks(tab) == "The pond, with 2 ducks at row 3 column 2, row 3 column 4"
  tab.click("Undo")
  expect ducks(tab) == "The pond, with 1 duck at row 3 column 3"
  expect tab.is_disabled("Undo")
}

type Move = say(Change) | hint | undo | restart | go_back_to_first_spell | win

fn drawn_move(edit rng: Rng, game: Game) -> Move {
  slot = rng.below(game.series.now().charm.size)
  syllable = rng.choice(game.series.vocabulary) else panic("there are syllables")
  say = Move.say(Change { slot, syllable })
  [say, say, say, say, :hint, :undo, :restart, :go_back_to_first_spell, :win][rng.below(9)]
}

// Makes the move on the page, and in a game that's never saved or opened again.
fn make(tab: BrowserTab, edit game: Game, move: Move) {
  match move {
    :say(change) => if not game.is_solved() and game.cast(change) { cast_by_keys(tab, change) }
    :hint => if game.take_hint() is not none { tab.press("h") }
    :undo => if game.series.spells() > 0 {
      game.rewind(game.series.spells() - 1)
      tab.press("u")
    }
    :restart => {
      game.restart()
      tab.press("r")
    }
    :go_back_to_first_spell => if game.series.spells() > 0 {
      game.rewind(1)
      tab.click(css(".spellbook li:nth-child(2) button"))
    }
    :win => {
      make(tab, edit game, :restart)
      for change in solution(game.outing.place) { make(tab, edit game, :say(change)) }
    }
  }
}

fn expect_shown(tab: BrowserTab, game: Game) {
  expect charms_cast(tab) == game.series.steps.map(step => spelling(step.charm))
  if game.is_solved() {
    expect tab.is_visible(if game.had_hint { "With a hint" } else { "Without a hint" })
  }
}

test "whatever is played on each kind of pond, leaving changes nothing unless it's solved" {
  set_time_limit(4m)
  var rng = random.new(each(1..=3))
  day = time.Date.parse("2027-03-01") else panic("that's a date")
  places: List<Place> = [
    :lesson(1),
    :lesson(2),
    :wild(2),
    :daily(day),
    :challenge("5.21.22.345.1117"),
    :flood(Flood { grade: :downpour, number: 60 }),
  ]
  var games = places.map(place => Game(Outing.to(place) else panic("there's a pond there")))
  tab = open_blank_tab()
  tab.set_reduced_motion(true)
  tab.set_frame_rate(2)
  for round in 0..4 {
    for edit game in games {
      if game.is_solved() { game = Game(game.outing) }
      if round > 0 and game.outing.place is :lesson(_) | :daily(_) and rng.chance(0.5) {
        choose_pond(tab, game.outing.title)
      } else {
        tab.visit("/{game.outing.place.address()}")
      }

      expect_shown(tab, game)

      // A hint only shows once the pond is solved, so the last round wins them all.
      for _ in 0..if round == 3 { 1 } else { rng.between(1, 4) } {
        make(tab, edit game, if round == 3 { :win } else { drawn_move(edit rng, game) })
        expect_shown(tab, game)
      }
    }
  }
}

test "tabs on different ponds each keep their game" {
  (one, other) = (open_tab("/?lesson=2"), open_tab("/?lesson=13"))
  cast(one, 1, :noo)
  cast(other, 2, :noo)
  one.reload()
  other.reload()
  expect charms_cast(one) == ["wad-quack", "noo-quack"]
  expect charms_cast(other) == ["wad-quack-eek", "wad-noo-eek"]
}

test "tabs on the same pond play their own games, and the latest move is the one saved" {
  (one, other) = (open_tab("/?lesson=2"), open_tab("/?lesson=2"))
  cast(one, 1, :noo)
  cast(other, 2, :sop)
  expect charms_cast(one) == ["wad-quack", "noo-quack"]
  expect charms_cast(open_tab("/?lesson=2")) == ["wad-quack", "wad-sop"]

  cast(one, 1, :sop)
  expect charms_cast(other) == ["wad-quack", "wad-sop"]
  other.reload()
  expect charms_cast(other) == ["wad-quack", "noo-quack", "sop-quack"]
}

test "play goes on when the browser won't save, and the next save catches up" {
  tab = open_tab("/?lesson=2")
  tab.set_storage_full(true)
  tab.click("Hint")
  tab.click("Cast")
  cast(tab, 1, :sop)
  expect charms_cast(tab) == ["wad-quack", "noo-quack", "sop-quack"]
  expect tab.stored_keys(:local).is_empty()

  tab.set_storage_full(false)
  tab.click("Undo")
  tab.reload()
  cast(tab, 1, :eek)
  expect tab.is_visible(role(:img, "2 stars from lessons"))
}

test "Back and Forward keep a game that the browser wouldn't save, until a later move is saved" {
  tab = open_tab("/?lesson=1")
  choose_pond(tab, "Four Square")
  tab.set_storage_full(true)
  cast(tab, 1, :noo)
  tab.back()
  tab.forward()
  expect charms_cast(tab) == ["wad-quack", "noo-quack"]

  tab.back()
  tab.set_storage_full(false)
  cast(open_tab("/?lesson=2"), 2, :sop)
  tab.forward()
  expect charms_cast(tab) == ["wad-quack", "wad-sop"]
}

test "the game that was played longest ago makes way for the 51st" {
  set_time_limit(4m)
  tab = open_blank_tab()
  tab.set_frame_rate(2)
  for number in 1..=51 {
    tab.visit("/?wild={number}")
    cast_by_keys(tab, solution(:wild(number))[0])
  }

  tab.visit("/?wild=1")
  expect charms_cast(tab).size == 1
  tab.visit("/?wild=2")
  expect charms_cast(tab).size == 2
}

// Leaves lesson 2 with a hint and a spell, and then plays in each of Drizzle 1 to 50.
fn open_after_fifty_floods(play: fn(BrowserTab, Flood)) -> BrowserTab {
  tab = open_tab("/?lesson=2")
  tab.set_reduced_motion(true)
  tab.set_frame_rate(2)
  press_keys(tab, "h f")
  for flood in Grade.drizzle.floods()[..50] {
    tab.visit("/?flood={flood.name()}")
    play(tab, flood)
  }

  tab.visit("/?lesson=2")
  tab
}

test "50 games whose only spell was undone push no other out" {
  set_time_limit(4m)
  tab = open_after_fifty_floods((player, flood) => {
    cast_by_keys(player, solution(:flood(flood))[0])
    player.click("Undo")
  })

  expect charms_cast(tab) == ["wad-quack", "noo-quack"]
  expect begun(tab) == ["Four Square"]
  cast(tab, 1, :eek)
  expect tab.is_visible("With a hint")
}

test "50 games that have only a hint do push the oldest out" {
  set_time_limit(4m)
  tab = open_after_fifty_floods((player, _) => player.press("h"))
  expect charms_cast(tab) == ["wad-quack"]
  tab.click("Ponds")
  choose_grade(tab, :drizzle)
  expect tab.count(css(".floods .begun")) == 50
}

// Lesson 2 is the oldest of 50 games, and has a hint and two spells. The rest are wild ponds.
fn open_with_fifty_games(address: Str) -> BrowserTab {
  tab = open_tab("/?lesson=2")
  tab.click("Hint")
  tab.click("Cast")
  cast(tab, 1, :sop)
  store_49_games(tab, "wild/", [], had_hint: true)
  tab.visit(address)
  tab
}

fn is_kept(tab: BrowserTab, name: Str) -> Bool { tab.stored(:local, game_key(name)) is not none }

test "a cast, Undo, Restart or another hint is playing, and opening a pond or picking isn't" {
  set_time_limit(2m)
  tab = open_with_fifty_games("/?lesson=2")
  keys = each("a f", "u", "r", "h", "a")
  press_keys(tab, keys)
  choose_pond(tab, "Mind the Rock")
  cast(tab, 2, :noo)
  was_played = keys != "a"
  expect is_kept(tab, "lesson/2") == was_played and is_kept(tab, "wild/1") != was_played
  expect tab.stored_keys(:local).size == 50
}

test "a game that was pushed out stays gone when the spell that pushed it is undone" {
  tab = open_with_fifty_games("/?lesson=13")
  cast(tab, 2, :noo)
  tab.click("Undo")
  expect tab.stored_keys(:local).size == 49
  choose_pond(tab, "Four Square")
  expect charms_cast(tab) == ["wad-quack"]
}

test "no game makes way for a solved pond, the workshop, or a game that couldn't be saved" {
  tab = open_with_fifty_games("/?lesson=1")
  cast(tab, 1, :wad)
  choose_pond(tab, "The Workshop")
  cast(tab, 1, :sop)
  choose_pond(tab, "Mind the Rock")
  tab.set_storage_full(true)
  cast(tab, 2, :noo)
  expect tab.stored_keys(:local).count(key => key.starts_with(game_key(""))) == 50
  expect is_kept(tab, "lesson/2")
}
