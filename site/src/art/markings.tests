import test_tabs { BoundingBox }
import ../picture { gold_between, label_ends, lettering, triangle_of }
import ../rules/colonies { sleeping_colony }
import ../rules/moments
import ../visiting { open_with }

with test_tabs

test "on a phone, the Turnstile and the Photo Spot don't wear their neighbors' marks" {
  set_time_limit(120s)
  tab = open_with(sleeping_colony(now: moments.awaiting_fifth_wave), width: 390, height: 800)
  for (safe, warned) in [(Home.turnstile, Home.front_seat), (Home.photo_spot, Home.lifebuoy)] {
    expect triangle_of(tab, warned) is not none
    (from, to) = (safe.center().plus(-60.0, -90.0), safe.center().plus(60.0, 20.0))
    expect gold_between(tab, from, to, 10.0) == []
  }
}

test "every mark touches its own label, and is clear of every other nest, sitter and label" {
  set_time_limit(120s)
  (width, height) = each((1366, 768), (390, 800))
  (now, marks) = each((moments.awaiting_fifth_wave, 3), (moments.awaiting_highest_wave, 6))
  tab = open_with(sleeping_colony(now: now), width: width, height: height)
  size = lettering(tab)
  labels = Home.all.map(home => {
    ends = label_ends(tab, home)
    around([ends[0].plus(0.0, -0.5 * size), ends[1].plus(0.0, 0.5 * size)], size / 4.0)
  })

  found = Home.all.filter_map(home => triangle_of(tab, home).map(middle => (home, middle)))
  expect found.size == marks
  for (home, middle) in found {
    // The margin allows for the grid's step, and for the mark's dark outline.
    face = gold_between(tab, middle.plus(-size, -size), middle.plus(size, size), size / 6.0)
    mark = around(face, size / 3.0)
    expect mark.overlaps(labels[Int(home)])
    for other in Home.all.filter(neighbor => neighbor != home) {
      // A pile may grow to any height, and takes its sitter up with it.
      pile = around([Point(other.x - 64.0, 0.0), other.center().plus(64.0, 27.0)], 0.0)
      expect not mark.overlaps(pile) and not mark.overlaps(labels[Int(other)])
      expect (middle.x - home.x).abs() < (middle.x - other.x).abs()
    }
  }
}

fn around(places: [Point], margin: F64) -> BoundingBox {
  (xs, ys) = (places.map(at => at.x).sorted(), places.map(at => at.y).sorted())
  BoundingBox {
    x: xs[0] - margin,
    y: ys[0] - margin,
    width: xs[xs.size - 1] - xs[0] + 2.0 * margin,
    height: ys[ys.size - 1] - ys[0] + 2.0 * margin,
  }
}
