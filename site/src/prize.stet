// The notebook's page on the prized pebble.
import widgets/combobox { Combobox }
import ./game
import ./rules/cast { Home }
import ./rules/pebbles { PebbleId, pebble_count }
import ./stones
import ./toolbelt
import ./travels { Chapter }
import ./wording

pub view Prize() {
  live id = game.colony.prized
  live pebble = game.colony.pebbles.all[@id]
  live visits = travels.nests(@pebble)

  <header>
    <span class="stone" style.background-color={stones.kind(@id).color}></span>
    <div>
      <h2>{stones.name(@id)}</h2>
      <p id="whereabouts">{travels.whereabouts(@pebble)}</p>
      <p id="tally">
        "{Set.of(@visits).size} of 6 nests · stolen {travels.times_stolen(@pebble).with_noun("time", "times")}"
      </p>
    </div>
  </header>
  <ul class="stamps" aria-label="Visits to each nest">
    for home in Home.all {
      <li class.visited={@visits.has(home)} style.border-color={home.color}>
        "{home.title} " <b>"{@visits.count(visited => visited == home)}"</b>
      </li>
    }
  </ul>
  <Picker/>
  <ol class="timeline" aria-label="Its history, latest first">
    for chapter in travels.story(@pebble).reversed() row_height 46 { <Entry chapter={chapter}/> }
  </ol>
}

view Entry(chapter: Chapter) {
  <li style.color={if chapter.stay.place is :nest(home) { home.color } else { "#55808c" }}>
    <p>{chapter.text}</p>
    <small>
      if chapter.stay.since == 0 {
        "Before the first season"
      } else {
        {wording.date(chapter.stay.since)}
      }
    </small>
  </li>
}

view Picker() {
  var query = ""

  <Combobox
    class="picker"
    aria-label="Follow another pebble"
    placeholder="Follow another pebble…"
    text={@query}
    options={named_like(@query)}
    mode={:auto_highlight}
    no_options="No pebble has that name."
    on.input={@query = value}
    on.pick={
      toolbelt.use_on(:pebble(value))
      @query = ""
    }
  >
    view row(id) { {stones.name(id)} }
  </Combobox>
}

fn named_like(query: Str) -> List<PebbleId> {
  var found = List<PebbleId>()
  for id in 0..pebble_count {
    if stones.name(id).lower_ascii().contains(query.trim().lower_ascii()) { found.push(id) }
  }

  found
}
