// Having the valve turned.
part of keeper

pub fn turn_valve(edit colony: Colony) {
  proved require is_sound(colony)
  claim is_sound(colony)
  claim succeeds == can_turn(old colony)
  claim if fails { identical(colony, old colony) } else { is_turned(old colony, colony) }

  // No fish are spent on making the year's worst wave worse.
  claim every height in colony.heights() {
    any earlier in (old colony).heights() { height <= earlier }
  }

  turn = next_turn(colony)
  colony.fish -= fish_per_turn
  colony.valve.turn(turn.raised.wave, turn.lowered.wave, colony.now)
  colony.report(:turned(turn))
}

// What a turn of the valve would do just now. It fails with the first reason to refuse one.
pub fn next_turn(colony: Colony) -> Turn {
  claim succeeds == can_turn(colony)
  claim if succeeds { is_due(colony, result) }

  (next, heights) = (waves.broken(colony.now), colony.heights())
  if waves.is_year_over(colony.now) { fail Refusal.year_over }
  if next + 1 >= waves_a_year { fail Refusal.no_later_wave }
  if waves.is_under_way(colony.now) { fail Refusal.wave_has_left }

  var highest = next + 1
  for later in next + 1..waves_a_year {
    if heights[later] >= heights[highest] { highest = later }
  }

  turn = Turn {
    raised: Change { wave: next, from: heights[next], to: heights[next] + cm_per_turn },
    lowered: Change { wave: highest, from: heights[highest], to: heights[highest] - cm_per_turn },
  }

  if turn.raised.to > turn.lowered.to { fail Refusal.too_high(turn) }
  if colony.fish < fish_per_turn { fail Refusal.too_few_fish }
  turn
}

// The rest is only for claims.

// There's a later wave at least 4 cm higher than the next, which is over five seconds from its
// crest.
spec fn can_turn(colony: Colony) -> Bool {
  (next, heights) = (waves.broken(colony.now), colony.heights())
  colony.fish >= 2
    and waves.seconds_to_crest(colony.now) > 5
    and any later in next + 1..waves_a_year { heights[later] >= heights[next] + 4 }
}

// It adds 2 cm to the next wave, and takes 2 cm off the highest after that, or the latest of those.
spec fn is_due(colony: Colony, turn: Turn) -> Bool {
  (up, down, heights) = (turn.raised, turn.lowered, colony.heights())
  up.wave == waves.broken(colony.now)
    and up.wave < down.wave
    and (up.from, up.to) == (heights[up.wave], heights[up.wave] + 2)
    and (down.from, down.to) == (heights[down.wave], heights[down.wave] - 2)
    and every other in up.wave + 1..waves_a_year {
      if other > down.wave { heights[other] < down.from } else { heights[other] <= down.from }
    }
}

// The turn that was due has been made, paid for and recorded, and nothing else has changed.
pub spec fn is_turned(before: Colony, after: Colony) -> Bool {
  identical(after, Colony { ..before, fish: after.fish, valve: after.valve, diary: after.diary })
    and can_turn(before)
    and after.fish == before.fish - 2
    and identical(after.valve.turned_at, before.valve.turned_at + [before.now])
    and after.diary.last() is some(news)
    and news.happening is :turned(turn)
    and is_due(before, turn)
    and every i in 0..waves_a_year {
      after.heights()[i]
        == if i == turn.raised.wave {
          turn.raised.to
        } else if i == turn.lowered.wave {
          turn.lowered.to
        } else {
          before.heights()[i]
        }
    }
}
