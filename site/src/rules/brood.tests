expect [19, 20, 21, 22].map(wave => shortfall(20, wave)) == [0, 1, 1, 2]

test "a wave that is level with the rim gets in, and a lower one doesn't" {
  var brood = Brood()
  expect not brood.meet_wave(20, 19, 5)
  expect brood == Brood()
  expect brood.meet_wave(20, 20, 6)
  expect (brood.young, brood.warmth) == (2, 45)
}

test "a second splash costs an egg, unless the nest has warmed up again" {
  var cold = Brood()
  _ = cold.meet_wave(20, 20, 1)
  var warmed = copy cold
  warmed.warm(11)
  _ = cold.meet_wave(20, 20, 2)
  _ = warmed.meet_wave(20, 20, 2)
  expect (cold.young, warmed.young) == (1, 2)
}

test "six centimeters of water cost an egg at once" {
  var brood = Brood()
  _ = brood.meet_wave(20, 26, 1)
  expect (brood.young, brood.warmth) == (1, 50)
}
