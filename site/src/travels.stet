// Reads a pebble's history as a story.
import ./rules/cast { Home }
import ./rules/pebbles { Pebble, Place, Stay, is_theft }

pub data Chapter { key number: Int, text: Text, stay: Stay }

// Every nest that the pebble has lain in, in order and with repeats. A toss that was taken back
// doesn't count.
pub fn nests(pebble: Pebble) -> List<Home> {
  var visits = List<Home>()
  for i, stay in pebble.history {
    is_taken_back = pebble.history.get(i + 1)?.place is some(:bucket)
    if stay.place is :nest(home) and not is_taken_back { visits.push(home) }
  }

  visits
}

pub fn times_stolen(pebble: Pebble) -> Int {
  var count = 0
  for i in 1..pebble.history.size {
    if is_theft(pebble.history[i - 1].place, pebble.history[i].place) { count += 1 }
  }

  count
}

// The story has one chapter for each stay, and skips none.
pub fn story(pebble: Pebble) -> List<Chapter> {
  claim result.size == pebble.history.size
  claim every i in 0..result.size { identical(result[i].stay, pebble.history[i]) }

  var chapters = List<Chapter>()
  for number, stay in pebble.history {
    text = if number == 0 {
      "Lay at the bottom of the pool"
    } else {
      step(pebble.history[number - 1].place, stay.place)
    }

    chapters.push(Chapter { number, text, stay })
  }

  chapters
}

fn step(from: Place, to: Place) -> Text {
  match (from, to) {
    (_, :pool) => "Tumbled into the pool over the winter"
    (:pool, :bucket) => "Dredged up into your bucket"
    (_, :bucket) => "Taken back into your bucket"
    (:nest(home), :beak(bird)) => "Stolen from the {home.title} by {bird.title}"
    (_, :beak(bird)) => "Picked up by {bird.title}"
    (:beak(bird), :nest(home)) => "Built into the {home.title} by {bird.title}"
    (_, :nest(home)) => "Tossed into the {home.title} by you"
    (:bucket, :shore(_)) => "Left on the shore by you"
    (:beak(bird), :shore(_)) => "Dropped by {bird.title} in a chase"
    (:nest(home), :shore(_)) => "Washed out of the {home.title}"
    (_, :shore(_)) => "Washed up on the shore"
  }
}

pub fn whereabouts(pebble: Pebble) -> Text {
  match pebble.place() {
    :pool => "In the pool, until the next wave washes it up."
    :bucket => "In your bucket. It's the next that you'll toss."
    :shore(_) => "On the shore, for anyone to take."
    :beak(bird) => "In {bird.title}'s beak."
    :nest(home) => "In the {home.title} nest."
  }
}
