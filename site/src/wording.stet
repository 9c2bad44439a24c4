// Puts the colony's doings into words.
import ./rules/cast { Home }
import ./rules/colony { Colony }
import ./rules/keeper { Refusal }

pub fn refusal(reason: Refusal) -> Text {
  match reason {
    :no_pebbles => "The bucket is empty. Each wave dredges up more, while the pool has any."
    :no_fish => "You're out of fish until the next wave."
    :not_hungry(bird) => "{bird.title} couldn't eat another bite."
    :year_over => "The season is over. Begin the next year first."
  }
}

// How a nest stands against the next wave.
pub fn prospect(colony: Colony, home: Home) -> Text {
  short = colony.shortfall(home)
  "{colony.rim(home)} cm · " + if short > 0 { "needs {short}" } else { "safe" }
}
