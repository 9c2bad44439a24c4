// How each pair has fared: the notice at a year's end, and the table of every year so far.
import fields
import extra/data_table { column }
import widgets/dialog
import ./game
import ./rules/cast { Home }
import ./rules/colony { Colony }
import ./rules/luck
import ./rules/seasons { finished_years }
import ./wording

pub data Record {
  year: Int,
  nest: Text,
  mood: Text,
  chicks: Int,
  soakings: Int,
  robbed: Int,
  stolen: Int,
}

pub Record is fields.Fields

var is_open = false

pub fn open() {
  game.pause()
  @is_open = true
}

fn records(colony: Colony) -> List<Record> {
  var found = List<Record>()
  for home in Home.all {
    years = finished_years(colony, home)
    for i, year in years {
      luck.Luck { chicks, soakings, robbed, stolen } = year
      mood = luck.outlook(years[..i]).title
      found.push(Record { year: i + 1, nest: home.title, mood, chicks, soakings, robbed, stolen })
    }
  }

  found
}

pub view YearInReview() {
  <h2>"Year {game.year}: {game.colony.young()} of 12 chicks raised"</h2>
  <p class="progress" class.celebration={game.is_celebrating}>
    if game.is_celebrating { <strong>"Hooray! Every letter is lit! "</strong> }
    {wording.progress(game.progress)}
  </p>
  <ul class="review">
    for home in Home.all {
      outlook = luck.outlook(finished_years(game.colony, home))
      <li style.border-color={home.color}>
        <b>"{home.title}: {game.colony.pair(home).brood.young.with_noun("chick", "chicks")}"</b>
        <small><em>{outlook.title}</em> " next year. {wording.meaning(outlook)}"</small>
      </li>
    }
  </ul>
}

pub view AlmanacDialog() {
  if not @is_open { return }
  <dialog.Dialog class="almanac" aria-label="Almanac" on.close={@is_open = false}>
    <div class="stack">
      <header class="row">
        <h2>"Almanac"</h2>
        <button class="end" on.click={@is_open = false}>"Close"</button>
      </header>
      <Records/>
    </div>
  </dialog.Dialog>
}

view Records() {
  live columns = [
    column("nest", "Nest", filter: true),
    column("mood", "Mood"),
    column("year", "Year"),
    column("chicks", "Chicks"),
    column("soakings", "Soaked"),
    column("robbed", "Robbed"),
    column("stolen", "Stole"),
  ]
  live rows = records(game.colony)
  live table =
    data_table.table(@rows, row => "{row.year} {row.nest}", @columns, default_sort: "-year")

  <data_table.DataTable
    table={@table}
    label="Every finished year"
    empty="The first year isn't over yet."
  />
}
