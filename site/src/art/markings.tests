import test_tabs
import ../visiting { gold_between, mark_of, open_with, sleeping_colony }

with test_tabs

test "on a phone, the Turnstile and the Photo Spot don't wear their neighbors' marks" {
  set_time_limit(120s)
  tab = open_with(sleeping_colony(now: 4800), width: 390, height: 800)
  for (safe, warned) in [(Home.turnstile, Home.front_seat), (Home.photo_spot, Home.lifebuoy)] {
    expect mark_of(tab, warned) is not none
    (from, to) = (safe.center().plus(-60.0, -90.0), safe.center().plus(60.0, 20.0))
    expect gold_between(tab, from, to, 10.0) == []
  }
}
