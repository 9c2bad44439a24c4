expect [0, 9599, 9600].map(now => year(now)) == [1, 1, 2]
expect [9598, 9599, 9600].map(now => is_year_over(now)) == [false, true, false]
expect [0, 959, 960, 1200, 9599, 9600].map(now => broken(now)) == [0, 0, 1, 1, 8, 0]
expect [0, 1, 60, 959, 960].map(now => seconds_to_crest(now)) == [16, 16, 15, 1, 20]
expect [0, 840, 900, 960, 1140].map(now => swell(now)) == [0.0, 0.0, 0.75, 1.0, 0.0]

test "the last wave of a year is its highest" (seed: Int, years_past: u8) {
  heights = plan(seed, Int(years_past) + 1)
  expect heights[..7].all(height => 0 < height < heights[7])
}

test "the machine rises for five years, and then levels off" (seed: Int) {
  expect 42 <= plan(seed, 1)[7] <= 44
  expect 54 <= plan(seed, 5)[7] <= 56
  expect 54 <= plan(seed, 900)[7] <= 56
}
