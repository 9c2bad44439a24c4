// What a pair remembers of a year, and what it makes of that.
import json { Json }

// `robbed` counts the pebbles that went missing, whether or not anyone saw who took them.
pub data Luck is Json { chicks: Size = 0, soakings: Size = 0, robbed: Size = 0, stolen: Size = 0 }

// `margin` is how many centimeters above the next wave the pair likes its rim to be. `daring` is
// its chance in a hundred of stealing while honest pebbles are lying about. `longest_look` is how
// many seconds its guard may face one way.
pub table Outlook | title: Str   | margin: Int | daring: Int | longest_look: Int {
  hopeful         | "Hopeful"    | 10          | 35          | 7
  wave_shy        | "Wave-shy"   | 24          | 50          | 7
  suspicious      | "Suspicious" | 10          | 25          | 4
  brazen          | "Brazen"     | 16          | 80          | 7
  smug            | "Smug"       | 6           | 20          | 10
}

pub const many_thefts = 6

// Recent years count for most. A soaking weighs half as much with each year that passes, so a
// dreadful year is still felt after a good one.
pub fn outlook(years: [Luck]) -> Outlook {
  claim (result == :hopeful) == years.is_empty()

  last = years.last() else return :hopeful
  var dread = 0
  for luck in years { dread = dread / 2 + luck.soakings }

  if dread >= 2 or last.chicks == 0 { return :wave_shy }
  if last.stolen >= many_thefts and last.stolen > last.robbed { return :brazen }
  if last.robbed >= many_thefts { :suspicious } else { :smug }
}

expect outlook([Luck { chicks: 2, soakings: 1, robbed: 5, stolen: 5 }]) == :smug
expect outlook([Luck { chicks: 2, robbed: 6, stolen: 6 }]) == :suspicious
expect outlook([Luck { chicks: 2, robbed: 6, stolen: 7 }]) == :brazen
expect outlook([Luck { chicks: 1, soakings: 2, stolen: 9 }]) == :wave_shy
expect outlook([Luck { soakings: 4 }, Luck { chicks: 2 }]) == :wave_shy
expect outlook([Luck { soakings: 4 }, Luck { chicks: 2 }, Luck { chicks: 2 }]) == :smug
