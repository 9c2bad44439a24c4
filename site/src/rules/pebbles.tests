import json

test "a pebble remembers each place that it has been" {
  var pebbles = Pebbles()
  pebbles.move(7, :bucket, 10)
  pebbles.move(7, :nest(:lifebuoy), 25)
  expect pebbles.all[7].history.map(stay => stay.since) == [0, 10, 25]
  expect pebbles.all[7].place() == :nest(:lifebuoy)
  expect (pebbles.count(:pool), pebbles.count(:bucket), pebbles.count(:nest(:lifebuoy)))
    == (119, 0, 1)
}

test "a pile is listed from the bottom up" {
  var pebbles = Pebbles()
  pebbles.move(9, :bucket, 1)
  pebbles.move(2, :bucket, 2)
  pebbles.move(5, :bucket, 3)
  expect pebbles.at(:bucket) == [9, 2, 5]
}

test "a saved history with a gap in it can't be read" {
  var pebbles = Pebbles()
  pebbles.move(0, :bucket, 1)
  pebbles.move(0, :nest(:lifebuoy), 2)
  saved = json.encode(pebbles)
  expect json.try_decode<Pebbles>(saved) == pebbles
  expect json.try_decode<Pebbles>(saved.replace("bucket", "pool")) is none
}
