test "a change replaces one syllable, and has to be a real change" {
  charm: Charm = [:quack, :eek]
  expect changed(charm, Change { slot: 1, syllable: :noo }) == [:quack, :noo]
  expect changed(charm, Change { slot: 0, syllable: :eek }) == [:eek, :eek]
  expect changed(charm, Change { slot: 1, syllable: :eek }) is none
  expect changed(charm, Change { slot: 2, syllable: :noo }) is none
  expect changed(charm, Change { slot: -1, syllable: :noo }) is none
}

expect spelling([:quack, :eek, :noo]) == "quack-eek-noo"
