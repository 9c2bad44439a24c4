test "a new colony has five pebbles to a nest, ten on the shore and ten in the bucket" (seed: Int) {
  colony = Colony(seed)
  expect Home.all.map(home => colony.rim(home)) == [34, 24, 40, 22, 37, 28]
  expect (colony.pebbles.loose().size, colony.pebbles.count(:bucket)) == (10, 10)
  expect colony.penguins.all(bird => bird.mind.unwatched is none and bird.mind.grudges.is_empty())
}

test "the prized pebble is thrown first, and the bucket runs out" {
  var colony = Colony(1)
  colony.prized = 6
  give_pebble(edit colony, :splash_zone)
  expect colony.pebbles.all[6].place() == :nest(:splash_zone)
  for _ in 0..9 { give_pebble(edit colony, :splash_zone) }
  expect colony.rim(:splash_zone) == 42
  expect give_pebble(edit colony, :splash_zone) fails Refusal.no_pebbles
}

test "a pebble that's thrown too far lands where a penguin can reach it" {
  var colony = Colony(1)
  scatter_pebble(edit colony, Point(1199.0, 759.0))
  expect colony.pebbles.all[0].place() == :shore(Point(1170.0, 735.0))
}

test "a fish wakes a dozing guard, who won't take a second" {
  var colony = Colony(1)
  colony.penguin(:pip).fullness = 0
  colony.penguin(:pip).start(:doze, 0)
  give_fish(edit colony, :pip)
  expect colony.penguin(:pip).gaze.is_open
  expect give_fish(edit colony, :pip) fails Refusal.not_hungry(:pip)
  expect colony.fish == 5
}
