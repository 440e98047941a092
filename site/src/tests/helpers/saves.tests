// What a browser holds. It's written out here by hand, and never by the program's own code, so that
// a change to a key or to the format fails the tests.
import test_tabs { BrowserTab }

pub const progress_key = "too-many-ducks.progress"
pub const workshop_key = "too-many-ducks.workshop"
pub const sound_key = "too-many-ducks.sound"

pub fn game_key(name: Str) -> Text { "too-many-ducks.game/{name}" }

// Each change is a slot, which counts from 0, and a syllable's name. Neither has to be a real one.
pub fn saved_game(changes: [(Int, Text)], had_hint: Bool = false, turn: Int = 7) -> Text {
  written = changes.map(((slot, syllable)) => "\{\"slot\":{slot},\"syllable\":\"{syllable}\"}")
  "\{\"changes\":[{written.join(",")}],\"had_hint\":{had_hint},\"turn\":{turn}}"
}

expect saved_game([(1, "noo")])
  == `{"changes":[{"slot":1,"syllable":"noo"}],"had_hint":false,"turn":7}`

// Stores the same game for ponds 1 to 49 of one kind, such as "wild/", with turns 101 to 149.
pub fn store_49_games(tab: BrowserTab, kind: Str, changes: [(Int, Text)], had_hint: Bool = false) {
  for number in 1..=49 {
    game = saved_game(changes, had_hint: had_hint, turn: 100 + number)
    tab.store(:local, game_key("{kind}{number}"), game)
  }
}
