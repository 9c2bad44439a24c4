// What there is to win. It's all read from the pairs' memories, so it needs no saving of its own.
import ./cast { Home }
import ./colony { Colony }
import ./seasons { finished_years }

pub const chicks_per_letter = 10
pub const goal = 100

// `raised` counts the chicks of finished years. `won_in` is the year that brought it to the goal.
pub data Progress { raised: Int, won_in: Int? }

pub fn progress(colony: Colony) -> Progress { tally(chicks_by_year(colony)) }

fn chicks_by_year(colony: Colony) -> List<Int> {
  var chicks = List<Int>()
  for home in Home.all {
    for i, luck in finished_years(colony, home) {
      if i == chicks.size { chicks.push(0) }
      chicks[i] += luck.chicks
    }
  }

  chicks
}

fn tally(years: [Int]) -> Progress {
  claim result.raised == years.sum()

  // It's won in the first year that brings the total to the goal.
  claim every count in 0..=years.size {
    if result.won_in is some(won) and count >= won {
      won >= 1 and years[..won].sum() >= 100
    } else {
      years[..count].sum() < 100
    }
  }

  claim (result.won_in else 0) <= years.size

  var raised = 0, won_in: Int? = none
  for i, chicks in years {
    raised += chicks
    if raised >= goal and won_in is none { won_in = i + 1 }
  }

  Progress { raised, won_in }
}

// How many of the sign's ten letters are lit.
pub fn Progress.letters(self) -> Int { min(@raised, goal) / chicks_per_letter }

expect tally([]) == Progress { raised: 0, won_in: none }
expect tally([90, 9]) == Progress { raised: 99, won_in: none }
expect tally([99, 1, 0, 8]) == Progress { raised: 108, won_in: 2 }
expect [0, 9, 10, 99, 100, 250].map(chicks => tally([chicks]).letters()) == [0, 0, 1, 9, 10, 10]
