// What the player can do: deliver pebbles and fish, take a toss back, and have the valve turned.
// Each of those moves is a part, in keeper/.
import ./brood { full_warmth, is_fatal }
import ./cast { Bird, Home }
import ./colony { Colony, Pair }
import ./dryness { has_no_surprise }
import ./pebbles { PebbleId, Stay, is_one_move }
import ./penguin
import ./prospects
import ./shore { Point }
import ./soundness { is_sound }
import ./valve { Change, Turn, cm_per_turn, fish_per_turn }
import ./waves { Tick, waves_a_year }

part keeper/tosses, keeper/take_backs, keeper/fish, keeper/turns

pub type Refusal =
  | no_pebbles
  | no_fish
  | not_hungry(Bird)
  | year_over
  | no_later_wave
  | wave_has_left
  | too_high(Turn)
  | too_few_fish
  | no_toss
  | too_late
  | picked_up
  | needed(Home)
