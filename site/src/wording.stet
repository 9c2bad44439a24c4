// Puts the colony's doings into words.
import ./rules/cast { Bird, Home }
import ./rules/colony { Colony, Happening }
import ./rules/keeper { Refusal }
import ./rules/luck { Outlook }
import ./rules/penguin { Job }
import ./rules/prospects { Warning }
import ./rules/sanctuary { Progress, goal }
import ./rules/shore
import ./rules/surf
import ./rules/valve { Turn, fish_per_turn }
import ./rules/waves { Tick }
import ./stones

pub fn refusal(reason: Refusal) -> Text {
  match reason {
    :no_pebbles => "The bucket is empty. Each wave dredges up more, while the pool has any."
    :no_fish => "You're out of fish until the next wave."
    :not_hungry(bird) => "{bird.title} couldn't eat another bite."
    :year_over => "The season is over. Begin the next year first."
    :no_later_wave => "No wave comes after the next one this year."
    :wave_has_left => "The next wave has already left the machine."
    :too_high(Turn { raised, lowered }) => "The next wave would be {raised.to} cm, higher than wave {lowered.wave + 1} at {lowered.to} cm."
    :too_few_fish => "The sea lion wants {fish_per_turn} fish for a turn."
    :no_toss => "There's nothing to take back."
    :too_late => "It's too late. A wave has crested since that toss, or the year has ended."
    :picked_up => "A penguin got to that pebble first."
    :needed(home) => "Without that pebble, the {home.title} would lose an egg or a chick."
  }
}

// What a turn of the valve would do, or why there can't be one.
pub fn offer(colony: Colony) -> Text {
  Turn { raised, lowered } = keeper.next_turn(colony) catch reason { return refusal(reason) }
  "{fish_per_turn} fish take the next wave from {raised.from} to {raised.to} cm, and wave {lowered.wave + 1} from {lowered.from} to {lowered.to}."
}

// A wave's difference from its plan.
pub fn shift(cm: Int) -> Text {
  if cm < 0 { "−{-cm}" } else { "+{cm}" }
}

pub fn prospect(colony: Colony, home: Home) -> Text {
  word: Text = match prospects.prospect(colony, home) {
    :empty => "empty"
    :soaked => "soaked"
    :dry => "dry"
    :needs(count) => "needs {count}"
    :safe => "safe"
  }

  "{colony.rim(home)} cm · {word}"
}

// What a nest's card says if the next wave would cost one of its young.
pub fn warning(colony: Colony, home: Home) -> Text? {
  // The eggs may hatch before that wave comes.
  is_chick = waves.broken(colony.now) >= surf.waves_to_hatch
  loss(is_chick, try prospects.warning(colony, home))
}

pub const longest_warning = loss(true, Warning { pebbles: 20, is_warmth_enough: true })

fn loss(is_chick: Bool, found: Warning) -> Text {
  victim = if is_chick { "a chick" } else { "an egg" }
  other_way = if found.is_warmth_enough { " or full warmth" } else { "" }
  "Loses {victim} without {found.pebbles.with_noun("pebble", "pebbles")}{other_way}."
}

// What the picture says of the next wave.
pub fn wave_label(height: Int) -> Text {
  if shore.is_covered_by(height) {
    "A {height} cm wave will cover the whole shore"
  } else {
    "next wave\n{height} cm"
  }
}

expect wave_label(39) == "next wave\n39 cm"
expect wave_label(40) == "A 40 cm wave will cover the whole shore"
expect wave_label(55) == "A 55 cm wave will cover the whole shore"

pub table activity(job: Job) -> Str {
  :guard(_)                   => "guarding"
  :doze                       => "dozing"
  :chase(_)                   => "chasing"
  :return_to_nest or :relieve => "returning"
  :stroll(_)                  => "strolling"
  :feed(_)                    => "fishing"
  :fetch(_) or :carry         => "gathering"
  :approach(_) or :loiter(_)  => "scheming"
  :creep(_)                   => "sneaking"
  :tug(_)                     => "stealing"
  :flee                       => "fleeing"
}

pub table meaning(outlook: Outlook) -> Str {
  :hopeful    => "It's their first year here."
  :wave_shy   => "They remember the floods, and build far higher than they need to."
  :suspicious => "They were robbed a lot, and keep looking behind them."
  :brazen     => "Thieving has paid, so they'd rather steal than gather."
  :smug       => "Things went well, so they build low and guard lazily."
}

pub fn young(colony: Colony, home: Home) -> Text {
  brood = colony.pair(home).brood
  if brood.young == 0 { return "Empty nest" }
  count = if surf.has_hatched(colony.now) {
    brood.young.with_noun("chick", "chicks")
  } else {
    brood.young.with_noun("egg", "eggs")
  }

  count + if brood.is_chilled() { ", chilled" } else { ", warm" }
}

pub fn grudges(colony: Colony, bird: Bird) -> Text? {
  enemies = Bird.all.filter(other => colony.penguin(bird).mind.grudges_against(other) > 0)
  if enemies.is_empty() { return none }
  "{bird.title} resents {listing(enemies.map(enemy => enemy.title))}."
}

pub fn progress(so_far: Progress) -> Text {
  total = "{so_far.raised} of {goal} chicks in all"
  won_in = so_far.won_in else return "{total}, toward a sanctuary."
  "{total}. Sanctuary won in year {won_in}."
}

pub fn date(when: Tick) -> Text { "Year {waves.year(when)}, wave {waves.cycle(when) + 1}" }

pub fn headline(happening: Happening) -> Text {
  match happening {
    :theft(theft, witnesses) => {
      seen_by = if witnesses.is_empty() {
        "Neither owner"
      } else {
        listing(witnesses.map(bird => bird.title))
      }

      "{theft.thief.title} stole the {stones.name(theft.pebble)} from the {theft.home.title}. {seen_by} saw."
    }
    :dropped(thief, chaser, pebble) =>
      "{chaser.title} made {thief.title} drop the {stones.name(pebble)}."
    :wave(height, []) => "A wave of {height} cm left every nest dry."
    :wave(height, soaked) =>
      "A wave of {height} cm soaked the {listing(soaked.map(home => home.title))}."
    :lost_egg(home) => "An egg went cold at the {home.title}."
    :lost_chick(home) => "A shivering chick left the {home.title} for the rescue center."
    :hatched(0) => "No eggs were left to hatch."
    :hatched(count) => "{count.with_noun("chick", "chicks")} hatched!"
    :turned(Turn { raised, lowered }) => "The sea lion turned the valve. Wave {raised.wave + 1} went from {raised.from} to {raised.to} cm, and wave {lowered.wave + 1} from {lowered.from} to {lowered.to} cm."
  }
}

fn listing(names: [Str]) -> Text {
  if names.size < 2 { return names.join("") }
  "{names[..names.size - 1].join(", ")} and {names[names.size - 1]}"
}

expect listing(["Pip"]) == "Pip"
expect listing(["Pip", "Bea", "Otto"]) == "Pip, Bea and Otto"
