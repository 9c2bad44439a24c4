// The keeper's notebook, beside the picture.
import widgets/tabs
import ./almanac
import ./game
import ./pair_cards { PairCard }
import ./prize { Prize }
import ./rules/cast { Home }
import ./wording

pub table Section | title: Str {
  pairs           | "Pairs"
  prize           | "Prized pebble"
  diary           | "Diary"
}

pub var section = Section.pairs

pub fn turn_to(chosen: Section) { @section = chosen }

pub view Notebook() {
  <aside class="notebook">
    <tabs.Tabs
      id="notebook"
      aria-label="Notebook"
      items={Section.all}
      selected={@section}
      on.select={@section = value}
    >
      view label(tab) { {tab.title} }
    </tabs.Tabs>
    <button class="small" on.click={almanac.open()}>"Almanac"</button>
    <tabs.Panel id="notebook" class="leaf" key={@section}>
      match @section {
        :pairs => <div class="cards">
          for home in Home.all { <PairCard home={home}/> }
        </div>
        :prize => <Prize/>
        :diary => <Diary/>
      }
    </tabs.Panel>
  </aside>
}

view Diary() {
  live entries = game.colony.diary.reversed()

  if @entries.is_empty() {
    <p class="muted">"Nothing has happened yet. Give them a moment."</p>
  }
  <ol class="timeline">
    for i, news in @entries key i {
      <li><p>{wording.headline(news.happening)}</p><small>{wording.date(news.when)}</small></li>
    }
  </ol>
}
