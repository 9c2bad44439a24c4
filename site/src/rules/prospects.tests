import ./playing { play_year }
import ./seasons

test "in real play, a year ends with each brood soaked or dry as the diary says" {
  var colony = Colony(each(0..4))
  for _ in 0..3 {
    seasons.begin_year(edit colony)
    play_year(edit colony, is_tended: true)
    last = colony.diary.last_where(news => news.happening is :wave(_, _))
    some(:wave(_, soaked)) = last?.happening else panic("the last wave is in the diary")
    for home in Home.all.filter(home => colony.pair(home).brood.young > 0) {
      expect prospect(colony, home) == if soaked.has(home) { :soaked } else { :dry }
    }
  }
}
