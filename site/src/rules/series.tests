import ./drawings { flock }
import ./samples { one_duck }

test "each spell casts the changed charm on the flock that the last one left" {
  var series = one_duck()
  expect series.cast(Change { slot: 1, syllable: :eek })
  expect series.now() == Step { charm: [:quack, :eek], flock: flock("..DD.") }
  expect series.cast(Change { slot: 1, syllable: :wad })
  expect series.now() == Step { charm: [:quack, :wad], flock: flock(".D.D.") }
  expect series.spells() == 2
}

test "the same charm can't be cast twice running, nor an unknown syllable said" {
  var series = one_duck()
  expect not series.cast(Change { slot: 0, syllable: :quack })
  expect not series.cast(Change { slot: 0, syllable: :noo })
  expect series == one_duck()
}

test "a duck can't begin on a rock" {
  var pond = Pond(3)
  pond.toggle_rock(0, 0)
  expect Series(pond, [:eek], [:wad, :eek], flock("DD.D")).now().flock == flock(".D.")
}

type Slot = Int where 0 <= it < 3

test "a series can be played again from its changes" (tries: List<(Slot, Syllable)>) {
  start = Series(Pond(7), Syllable.all, [:quack, :eek, :sop], flock("... ... ..D"))
  var series = copy start
  for (slot, syllable) in tries { _ = series.cast(Change { slot, syllable }) }

  var replay = series.after(0)
  expect replay == start
  expect replay.cast_all(series.changes()) and replay == series
}
