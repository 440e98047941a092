test "each syllable's arrow points the way that it sends a copy" {
  syllable = each(Syllable.all)
  arrows = [
    [icons.arrow_up_left, icons.arrow_up, icons.arrow_up_right],
    [icons.arrow_left, icons.circle_dot, icons.arrow_right],
    [icons.arrow_down_left, icons.arrow_down, icons.arrow_down_right],
  ]

  expect arrow_for(syllable) == arrows[syllable.dy + 1][syllable.dx + 1]

  // The compass lays the syllables out in this order.
  expect Int(syllable) == 3 * (syllable.dy + 1) + syllable.dx + 1
}
