// The keeper's notebook, beside the picture.
import widgets/tabs
import ./almanac
import ./game
import ./pair_cards { PairCard }
import ./prize { Prize }
import ./rules/cast { Home }
import ./rules/colony { Happening }
import ./wording

pub table Section | title: Str {
  pairs           | "Pairs"
  prize           | "Prized pebble"
  diary           | "Diary"
}

pub var section = Section.pairs

pub fn turn_to(chosen: Section) { @section = chosen }

pub view Notebook() {
  <aside class="notebook">
    <tabs.Tabs
      id="notebook"
      aria-label="Notebook"
      items={Section.all}
      selected={@section}
      on.select={@section = value}
    >
      view label(tab) { {tab.title} }
    </tabs.Tabs>
    <button class="small" on.click={almanac.open()}>"Almanac"</button>
    <tabs.Panel id="notebook" class="leaf" key={@section}>
      match @section {
        :pairs => <div class="cards">
          for home in Home.all { <PairCard home={home}/> }
        </div>
        :prize => <Prize/>
        :diary => <Diary/>
      }
    </tabs.Panel>
  </aside>
}

fn knot_color(happening: Happening) -> Literal {
  match happening {
    :theft(theft, _) => theft.thief.home.color
    :dropped(_, chaser, _) => chaser.home.color
    :lost_egg(home) | :lost_chick(home) => home.color
    :wave(_, _) | :hatched(_) | :turned(_) => "#8ff0e0"
  }
}

view Diary() {
  live entries = game.colony.diary.reversed()

  if @entries.is_empty() {
    <p class="muted">"Nothing has happened yet. Give them a moment."</p>
  }
  <ol class="timeline">
    for i, news in @entries key i {
      <li style.color={knot_color(news.happening)}>
        <p>{wording.headline(news.happening)}</p><small>{wording.date(news.when)}</small>
      </li>
    }
  </ol>
}
