test "a wave soaks the nests that it reaches, and takes a pebble from each" {
  var colony = Colony(1), rng = random.new(1)

  // The rims are at 34, 24, 40, 22, 37 and 28.
  break_wave(edit colony, 28, edit rng)
  expect colony.pairs.map(pair => pair.this_year.soakings) == [0, 1, 0, 1, 0, 1]
  expect colony.pairs.map(pair => pair.brood.young) == [2, 2, 2, 1, 2, 2]
  expect Home.all.map(home => colony.rim(home)) == [34, 22, 40, 20, 37, 26]
  expect colony.diary.map(news => news.happening)
    == [:wave(28, [:front_seat, :splash_zone, :lifebuoy]), :lost_egg(:splash_zone)]
}

test "a dry nest keeps all its pebbles" {
  var colony = Colony(1), rng = random.new(1)
  height = each(15..45)
  dry = Home.all.filter(home => home.ground + 10 > height)
  break_wave(edit colony, height, edit rng)
  expect Home.all.filter(home => colony.pebbles.count(:nest(home)) == 5) == dry
}

test "restocking stops when the pool has no pebbles left" {
  var colony = Colony(1), rng = random.new(1)
  colony.fish = 1
  restock(edit colony, 20, edit rng)
  expect (colony.pebbles.count(:bucket), colony.pebbles.loose().size, colony.fish) == (13, 12, 4)
  for _ in 0..20 { restock(edit colony, 20, edit rng) }
  expect (colony.pebbles.count(:bucket), colony.pebbles.loose().size, colony.fish) == (52, 38, 6)
}
