// A pond that's left unfinished opens as it was left.
import random { Rng }
import test_tabs { BrowserTab, css, open_blank_tab, open_tab, role, wait }
import time
import ../floods/flood { Flood }
import ../game { Game }
import ../outing { Outing, Place }
import ../rules/charm { Change, spelling }
import ./helpers/opening { open_with }
import ./helpers/playing { cast, cast_by_keys, choose_pond, press_keys, solution }
import ./helpers/reading { begun, charms_cast, ducks }
import ./helpers/saves { game_key, saved_game }

with test_tabs

test "a reload keeps the spells and the hint, until the pond is left solved" {
  tab = open_tab("/?lesson=2")
  tab.click("Hint")
  tab.click("Cast")
  tab.reload()
  expect charms_cast(tab) == ["wad-quack", "noo-quack"]
  expect ducks(tab) == "The pond, with 2 ducks at row 2 column 3, row 3 column 3"
  cast(tab, 1, :eek)
  wait(2s)
  expect tab.is_visible(role(:img, "2 of 3 stars")) and tab.is_visible("With a hint")

  tab.reload()
  expect charms_cast(tab) == ["wad-quack"]
  cast(tab, 1, :noo)
  cast(tab, 1, :eek)
  wait(2s)
  expect tab.is_visible(role(:img, "3 of 3 stars")) and tab.is_visible("Without a hint")
}

test "a hint is kept with no spell cast, but the syllable that it picked isn't" {
  tab = open_tab("/?lesson=2")
  tab.click("Hint")
  tab.reload()
  expect tab.is_disabled("Cast") and tab.is_visible("Syllable 1: wad")
  cast(tab, 1, :noo)
  tab.click("Restart")
  tab.reload()
  cast(tab, 1, :noo)
  cast(tab, 1, :eek)
  wait(2s)
  expect tab.is_visible(role(:img, "2 of 3 stars"))
}

test "a game outlasts visits to other ponds, and Undo still reaches its start" {
  tab = open_tab("/?lesson=13")
  cast(tab, 2, :noo)
  tab.visit("/?wild=1")
  choose_pond(tab, "The Workshop")
  choose_pond(tab, "Mind the Rock")
  expect ducks(tab) == "The pond, with 2 ducks at row 3 column 2, row 3 column 4"
  tab.click("Undo")
  expect ducks(tab) == "The pond, with 1 duck at row 3 column 3"
  expect tab.is_disabled("Undo")
}

type Move = say(Change) | hint | undo | restart | go_back_to_first_spell | win

fn drawn_move(edit rng: Rng, game: Game) -> Move {
  slot = rng.below(game.series.now().charm.size)
  syllable = rng.choice(game.series.vocabulary) else panic("there are syllables")
  say = Move.say(Change { slot, syllable })
  [say, say, say, say, :hint, :undo, :restart, :go_back_to_first_spell, :win][rng.below(9)]
}

// Makes the move on the page, and in a game that's never saved or opened again.
fn make(tab: BrowserTab, edit game: Game, move: Move) {
  match move {
    :say(change) => if not game.is_solved() and game.cast(change) { cast_by_keys(tab, change) }
    :hint => if game.take_hint() is not none { tab.press("h") }
    :undo => if game.series.spells() > 0 {
      game.rewind(game.series.spells() - 1)
      tab.press("u")
    }
    :restart => {
      game.restart()
      tab.press("r")
    }
    :go_back_to_first_spell => if game.series.spells() > 0 {
      game.rewind(1)
      tab.click(css(".spellbook li:nth-child(2) button"))
    }
    :win => {
      make(tab, edit game, :restart)
      for change in solution(game.outing.place) { make(tab, edit game, :say(change)) }
    }
  }
}

fn expect_shown(tab: BrowserTab, game: Game) {
  expect charms_cast(tab) == game.series.steps.map(step => spelling(step.charm))
  if game.is_solved() {
    expect tab.is_visible(if game.had_hint { "With a hint" } else { "Without a hint" })
  }
}

test "whatever is played on each kind of pond, leaving changes nothing unless it's solved" {
  set_time_limit(4m)
  var rng = random.new(each(1..=3))
  day = time.Date.parse("2027-03-01") else panic("that's a date")
  places: List<Place> = [
    :lesson(1),
    :lesson(2),
    :wild(2),
    :daily(day),
    :challenge("5.21.22.345.1117"),
    :flood(Flood { grade: :downpour, number: 60 }),
  ]
  var games = places.map(place => Game(Outing.to(place) else panic("there's a pond there")))
  tab = open_blank_tab()
  tab.set_reduced_motion(true)
  tab.set_frame_rate(2)
  for round in 0..4 {
    for edit game in games {
      if game.is_solved() { game = Game(game.outing) }
      if round > 0 and game.outing.place is :lesson(_) | :daily(_) and rng.chance(0.5) {
        choose_pond(tab, game.outing.title)
      } else {
        tab.visit("/{game.outing.place.address()}")
      }

      expect_shown(tab, game)

      // A hint only shows once the pond is solved, so the last round wins them all.
      for _ in 0..if round == 3 { 1 } else { rng.between(1, 4) } {
        make(tab, edit game, if round == 3 { :win } else { drawn_move(edit rng, game) })
        expect_shown(tab, game)
      }
    }
  }
}

test "tabs on different ponds each keep their game" {
  (one, other) = (open_tab("/?lesson=2"), open_tab("/?lesson=13"))
  cast(one, 1, :noo)
  cast(other, 2, :noo)
  one.reload()
  other.reload()
  expect charms_cast(one) == ["wad-quack", "noo-quack"]
  expect charms_cast(other) == ["wad-quack-eek", "wad-noo-eek"]
}

test "tabs on the same pond play their own games, and the latest move is the one saved" {
  (one, other) = (open_tab("/?lesson=2"), open_tab("/?lesson=2"))
  cast(one, 1, :noo)
  cast(other, 2, :sop)
  expect charms_cast(one) == ["wad-quack", "noo-quack"]
  expect charms_cast(open_tab("/?lesson=2")) == ["wad-quack", "wad-sop"]

  cast(one, 1, :sop)
  expect charms_cast(other) == ["wad-quack", "wad-sop"]
  other.reload()
  expect charms_cast(other) == ["wad-quack", "noo-quack", "sop-quack"]
}

test "play goes on when the browser won't save, and the next save catches up" {
  tab = open_tab("/?lesson=2")
  tab.set_storage_full(true)
  tab.click("Hint")
  tab.click("Cast")
  cast(tab, 1, :sop)
  expect charms_cast(tab) == ["wad-quack", "noo-quack", "sop-quack"]
  expect tab.stored_keys(:local).is_empty()

  tab.set_storage_full(false)
  tab.click("Undo")
  tab.reload()
  cast(tab, 1, :eek)
  expect tab.is_visible(role(:img, "2 stars from lessons"))
}

test "a game that the browser wouldn't save is begun, and opens from Ponds, until a reload" {
  tab = open_tab("/?lesson=2")
  tab.set_storage_full(true)
  press_keys(tab, "h f")
  choose_pond(tab, "Now You See Them")
  expect begun(tab) == ["Four Square"]
  choose_pond(tab, "Four Square")
  expect charms_cast(tab) == ["wad-quack", "noo-quack"] and tab.count(css(".toast")) == 0
  tab.reload()
  expect charms_cast(tab) == ["wad-quack"]
}

test "a saved game that's damaged, illegal or finished is ignored, and so is its hint" {
  set_time_limit(2m)
  game = each(
    "\{\"changes\":[",
    saved_game([(0, "moo")], had_hint: true),
    saved_game([(0, "noo"), (0, "fizz")], had_hint: true),
    saved_game([(0, "noo"), (0, "noo")], had_hint: true),
    saved_game([(-1, "noo")], had_hint: true),
    saved_game([(0, "noo"), (0, "eek")], had_hint: true),
    saved_game([(0, "noo"), (0, "eek"), (0, "sop")], had_hint: true),
  )

  tab = open_with(game_key("lesson/2"), game, "/?lesson=2")
  expect charms_cast(tab) == ["wad-quack"] and tab.is_visible(role(:img, "0 stars from lessons"))
  cast(tab, 1, :noo)
  cast(tab, 1, :eek)
  expect tab.is_visible(role(:img, "3 stars from lessons"))
}

test "another pond's damaged game doesn't stop this one from being kept" {
  other = each("nonsense", `{"changes":[],"had_hint":true,"turn":9223372036854775807}`)
  tab = open_with(game_key("wild/1"), other, "/?lesson=2")
  cast(tab, 1, :noo)
  tab.reload()
  expect charms_cast(tab) == ["wad-quack", "noo-quack"]
}
