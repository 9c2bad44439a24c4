const nest = Home.gift_shop.center()
const thief = Gaze { at: nest.plus(-70.0, 0.0), facing: :right }
const theft = Theft { thief: :pip, home: :gift_shop, pebble: 3, spot: thief.at, when: 50 }

fn seems_clear(own: Gaze, owners: [Gaze]) -> Bool {
  var mind = Mind()
  mind.look(own, :gift_shop, owners)
  mind.unwatched == :gift_shop
}

test "the coast seems clear when the guard has turned away or dozed off" {
  expect not seems_clear(thief, [Gaze { at: nest, facing: :left }])
  expect seems_clear(thief, [Gaze { at: nest, facing: :right }])
  expect seems_clear(thief, [Gaze { at: nest, facing: :left, is_open: false }])
}

test "a thief can be wrong about an owner who is behind it" {
  behind = Gaze { at: nest.plus(-150.0, 0.0), facing: :right }
  expect behind.sees(thief.at) and seems_clear(thief, [behind])
}

test "a thief can't clear the coast by looking away, or by shutting its eyes" {
  expect not seems_clear(Gaze { ..thief, facing: :left }, [])
  expect not seems_clear(Gaze { ..thief, is_open: false }, [])
}

test "only a theft that was seen leaves a grudge, and only against the thief" {
  var mind = Mind()
  expect not mind.witness(Gaze { at: nest, facing: :right }, theft)
  expect mind.witness(Gaze { at: nest, facing: :left }, theft)
  expect (mind.grudges_against(:pip), mind.grudges_against(:juno)) == (1, 0)
  mind.forgive_before(50)
  expect mind.grudges.size == 1
  mind.forgive_before(51)
  expect mind.grudges.is_empty()
}
