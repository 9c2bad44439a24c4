import json

test "a pebble remembers each place that it has been" {
  var pebbles = Pebbles()
  pebbles.move(7, :bucket, 10)
  pebbles.move(7, :nest(:lifebuoy), 25)
  expect pebbles.all[7].history.map(stay => stay.since) == [0, 10, 25]
  expect pebbles.all[7].place() == :nest(:lifebuoy)
  expect (pebbles.count(:pool), pebbles.count(:bucket), pebbles.count(:nest(:lifebuoy)))
    == (119, 0, 1)
}

test "a pile is listed from the bottom up" {
  var pebbles = Pebbles()
  pebbles.move(9, :bucket, 1)
  pebbles.move(2, :bucket, 2)
  pebbles.move(5, :bucket, 3)
  expect pebbles.at(:bucket) == [9, 2, 5]
}

test "a saved history with a gap in it can't be read" {
  var pebbles = Pebbles()
  pebbles.move(0, :bucket, 1)
  pebbles.move(0, :nest(:lifebuoy), 2)
  saved = json.encode(pebbles)
  expect json.try_decode<Pebbles>(saved) == pebbles
  expect json.try_decode<Pebbles>(saved.replace("bucket", "pool")) is none
}

test "a pebble that's taken back from under another keeps its history, and moves no other" {
  var pebbles = Pebbles()
  for id in [9, 2, 5] {
    pebbles.move(id, :bucket, 1)
    pebbles.move(id, :nest(:lifebuoy), 2)
  }

  pebbles.retrieve(2, 3)
  expect pebbles.all[2].history.map(stay => stay.place)
    == [:pool, :bucket, :nest(:lifebuoy), :bucket]
  expect pebbles.at(:nest(:lifebuoy)) == [9, 5] and pebbles.at(:bucket) == [2]
}

test "a saved history can take a pebble back only from where it was tossed" {
  var pebbles = Pebbles()
  pebbles.move(0, :bucket, 1)
  pebbles.move(0, :shore(Point(700.0, 720.0)), 2)
  pebbles.retrieve(0, 3)
  expect json.try_decode<Pebbles>(json.encode(pebbles)) == pebbles

  pebbles.move(1, :shore(Point(700.0, 720.0)), 4)
  pebbles.move(1, :beak(:wren), 5)
  pebbles.move(1, :nest(:lifebuoy), 6)
  pebbles.move(1, :pool, 7)
  saved = json.encode(pebbles)
  expect json.try_decode<Pebbles>(saved.replace(`"pool","since":7`, `"bucket","since":7`)) is none
}
