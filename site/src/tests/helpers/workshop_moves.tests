// The workshop's moves as values, for tests that take long walks through them.
import random { Rng }
import test_tabs { BrowserTab, css }
import ../../rules/arranging { Piece }
import ../../rules/charm { Syllable }
import ../../state/keys { key_for }
import ./playing { cast, press_keys, steer }
import ./reading { charms_cast, ducks }
import ./saves { workshop_key }

pub type Move =
  | place(Piece, reach: Int)
  | cast(Syllable)
  | undo
  | restart
  | resize(side: Int)
  | lengthen
  | clear

// Every kind of move, in a drawn order. Opening tabs is slow, so each test takes a few long walks
// in place of many short ones.
pub fn drawn_moves(edit rng: Rng) -> List<Move> {
  var moves: List<Move> = [:lengthen, :clear, :clear, :resize(7), :resize(9), :resize(15)]
  for _ in 0..4 {
    moves.extend([:place(:duck, rng.below(8)), :place(:rock, rng.below(8)), :undo, :restart])
    moves.push(:cast(Syllable.all[rng.below(9)]))
  }

  rng.shuffle(edit moves)
  moves
}

// A move that the page doesn't offer just now does nothing.
pub fn make(tab: BrowserTab, move: Move) {
  can_arrange = tab.count(css(".placer")) == 1
  match move {
    :place(piece, reach) => if can_arrange {
      // The cursor starts from the middle again once the focus has left the pond.
      tab.focus(css(".placer"))
      tab.click(if piece == :duck { "Ducks" } else { "Rocks" })
      steer(tab, "right ".repeat(reach + 1))
      tab.press("space")
    }
    :cast(syllable) => press_keys(tab, "{key_for(syllable)} f")
    :undo => tab.press("u")
    :restart => tab.press("r")
    :resize(side) => if can_arrange { tab.click("{side}") }
    :lengthen => if can_arrange { tab.click("5") }
    :clear => if can_arrange { tab.click("Back to one duck") }
  }
}

// The ducks and spells that are shown, and the saved code, which has the rocks and the size too.
pub fn work(tab: BrowserTab) -> (Text, List<Text>, Text?) {
  (ducks(tab), charms_cast(tab), tab.stored(:local, workshop_key))
}
