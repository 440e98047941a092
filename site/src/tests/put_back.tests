// Whatever someone does in the workshop, what they've made there isn't lost.
import random { Rng }
import test_tabs { BrowserTab, css, open_blank_tab, open_tab }
import ../rules/arranging { Piece }
import ../rules/charm { Syllable }
import ../state/keys { key_for }
import ./helpers/playing { cast, choose_pond, press_keys, steer }
import ./helpers/reading { charms_cast, ducks }
import ./helpers/saves { workshop_key }

with test_tabs

type Move =
  | place(Piece, reach: Int)
  | cast(Syllable)
  | undo
  | restart
  | resize(side: Int)
  | lengthen
  | clear

// Every kind of move, in a drawn order. Opening tabs is slow, so each test takes a few long walks
// in place of many short ones.
fn drawn_moves(edit rng: Rng) -> List<Move> {
  var moves: List<Move> = [:lengthen, :clear, :clear, :resize(7), :resize(9), :resize(15)]
  for _ in 0..4 {
    moves.extend([:place(:duck, rng.below(8)), :place(:rock, rng.below(8)), :undo, :restart])
    moves.push(:cast(Syllable.all[rng.below(9)]))
  }

  rng.shuffle(edit moves)
  moves
}

// A move that the page doesn't offer just now does nothing.
fn make(tab: BrowserTab, move: Move) {
  can_arrange = tab.count(css(".placer")) == 1
  match move {
    :place(piece, reach) => if can_arrange {
      // The cursor starts from the middle again once the focus has left the pond.
      tab.focus(css(".placer"))
      tab.click(if piece == :duck { "Ducks" } else { "Rocks" })
      steer(tab, "right ".repeat(reach + 1))
      tab.press("space")
    }
    :cast(syllable) => press_keys(tab, "{key_for(syllable)} f")
    :undo => tab.press("u")
    :restart => tab.press("r")
    :resize(side) => if can_arrange { tab.click("{side}") }
    :lengthen => if can_arrange { tab.click("5") }
    :clear => if can_arrange { tab.click("Back to one duck") }
  }
}

// The ducks and spells that are shown, and the saved code, which has the rocks and the size too.
fn work(tab: BrowserTab) -> (Text, List<Text>, Text?) {
  (ducks(tab), charms_cast(tab), tab.stored(:local, workshop_key))
}

test "moves that are spread over two tabs leave the same work as they do in one" {
  set_time_limit(4m)
  var rng = random.new(each(1..=3))
  tabs = [open_tab("/?workshop=open"), open_tab("/?workshop=open")]
  alone = open_tab("/?workshop=open", browser: "alone")
  at_lesson = open_tab("/?lesson=4")
  lesson = ducks(at_lesson)
  for move in drawn_moves(edit rng) {
    make(tabs[rng.below(2)], move)
    make(alone, move)
    for tab in tabs { expect work(tab) == work(alone) }
  }

  expect ducks(at_lesson) == lesson
  expect work(open_tab("/?workshop=open")) == work(alone)
}

test "the work as it stood after the last piece or spell can be put back, whatever came after" {
  set_time_limit(4m)
  var rng = random.new(each(4..=6))
  tab = open_tab("/?workshop=open")
  var made = work(tab)
  for move in drawn_moves(edit rng) {
    before = work(tab)
    make(tab, move)
    if move is :place(_, _) | :cast(_) {
      if work(tab) != before { made = work(tab) }
    } else if rng.chance(0.4) {
      make(tab, :restart)
      if work(tab) != made { tab.click("Put it back") }
      expect work(tab) == made
    }
  }
}

test "putting a pond back can't erase what another tab has made since" {
  (one, other) = (open_tab("/?workshop=open"), open_tab("/?workshop=open"))
  make(one, :place(:duck, 1))
  make(one, :clear)
  expect one.is_enabled("Put it back")
  make(other, :place(:duck, 2))
  expect one.is_disabled("Put it back")
  make(one, :clear)
  one.click("Put it back")
  expect ducks(other) == "The pond, with 2 ducks at row 6 column 6, row 6 column 8"
}

test "whichever pond came before, only the workshop's own work can be put back" {
  set_time_limit(2m)
  tab = open_blank_tab()
  (saved, own) = each(
    (none, `"b..55.351."`),
    (some(`"damaged"`), `"b..55.351."`),
    (some(`"9.00.44.35."`), `"9.00.44.35."`),
  )

  for address in ["lesson=13", "day=2027-03-01", "wild=1", "challenge=5.21.22.345.1117"] {
    tab.visit("/?{address}")
    tab.store(:local, workshop_key, saved)
    press_keys(tab, "h f")
    choose_pond(tab, "The Workshop")
    expect tab.is_disabled("Put it back")
    make(tab, :resize(7))
    tab.click("Put it back")
    expect tab.stored(:local, workshop_key) == own
  }
}
