// The unfinished games, which are kept in the browser. Each pond has a key of its own, so tabs on
// different ponds can't save over each other, and a damaged game takes no others with it.
import json
import ../game { Game }
import ../kept { Kept, next_turn, opening_game }
import ../outing { Outing, Place }

const key_prefix = "too-many-ducks.game/"

// A game that the browser wouldn't save, and the text that it should have replaced.
data Unsaved { kept: Kept?, in_place_of: Text? }

// These last as long as the page does, so that Back and Forward can't lose them.
var unsaved = Map<Text, Unsaved>()

pub fn game_at(outing: Outing) -> Game {
  name = outing.game_name() else return Game(outing)
  opening_game(outing, saved_or_unsaved(key_for(name)))
}

// Those of these ponds that are begun, each with the turn of its latest move. Making a puzzle is
// slow, so that's only done where a game was found. A challenge's game can't be found that way.
pub fn begun_among(places: [Place]) -> Map<Place, Int> {
  var begun = Map<Place, Int>()
  for place in places {
    :by_name(name) = place.keeping() else continue
    kept = saved_or_unsaved(key_for(name)) else continue
    if Outing.to(place) is some(outing) and kept.is_begun(outing) { begun[place] = kept.turn }
  }

  begun
}

// This is called after each move. If the browser won't save, play goes on without it.
pub fn keep(game: Game) {
  key = key_for(game.outing.game_name() else return)
  kept = Kept.of(game, next_turn(all_saved().values()))
  if Storage.set(:local, key, kept.map(it => json.encode(it))) {
    _ = @unsaved.swap_remove(key)
    drop_empty_and_crowded_out()
  } else {
    @unsaved[key] = Unsaved { kept, in_place_of: Storage.get(:local, key) }
  }
}

fn drop_empty_and_crowded_out() {
  saved = all_saved()
  games = saved.values()
  for key, kept in saved {
    if kept.is_empty() or kept.is_crowded_out(games) { _ = Storage.set(:local, key, none) }
  }
}

fn key_for(name: Str) -> Text { "{key_prefix}{name}" }

// Whatever another page has saved since is a later move than an unsaved one.
fn saved_or_unsaved(key: Str) -> Kept? {
  if @unsaved.get(key) is some(game) and game.in_place_of == Storage.get(:local, key) {
    return game.kept
  }

  saved_under(key)
}

// This is none if the browser holds nothing there that can be read.
fn saved_under(key: Str) -> Kept? { json.try_decode<Kept>(try Storage.get(:local, key)) }

// An unsaved game isn't among these, so it never pushes another out.
fn all_saved() -> Map<Text, Kept> {
  var saved = Map<Text, Kept>()
  for key in Storage.keys(:local) {
    if key.starts_with(key_prefix) and saved_under(key) is some(kept) { saved[key] = kept }
  }

  saved
}
