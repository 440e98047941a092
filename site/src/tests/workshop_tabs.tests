// A browser has one workshop, and every tab that has it open shows the latest move.
import random
import test_tabs { open_tab }
import ./helpers/opening { open_workshop }
import ./helpers/playing { cast, click_square }
import ./helpers/reading { charms_cast, ducks }
import ./helpers/workshop_moves { drawn_moves, make, work }

with test_tabs

test "a tab that was left open doesn't save its old pond over another tab's work" {
  (left_open, busy) = (open_workshop(side: 7), open_workshop(side: 7))
  click_square(busy, 0, 0)
  cast(busy, 3, :sop)
  cast(left_open, 1, :dab)
  busy.reload()
  expect charms_cast(busy) == ["wad-eek-noo", "wad-eek-sop", "dab-eek-sop"]
  busy.click("Restart")
  expect ducks(busy) == "The pond, with 2 ducks at row 1 column 1, row 4 column 4"
}

test "moves that are spread over two tabs leave the same work as they do in one" {
  set_time_limit(4m)
  var rng = random.new(each(1..=3))
  tabs = [open_tab("/?workshop=open"), open_tab("/?workshop=open")]
  alone = open_tab("/?workshop=open", browser: "alone")
  at_lesson = open_tab("/?lesson=4")
  lesson = ducks(at_lesson)
  for move in drawn_moves(edit rng) {
    make(tabs[rng.below(2)], move)
    make(alone, move)
    for tab in tabs { expect work(tab) == work(alone) }
  }

  expect ducks(at_lesson) == lesson
  expect work(open_tab("/?workshop=open")) == work(alone)
}
