// What each pebble is called, and what it looks like.
import ./rules/pebbles { PebbleId, pebble_count }

pub table Stone | title: Str  | color: Literal {
  sea_glass     | "Sea Glass" | "#4fc9a8"
  granite       | "Granite"   | "#9a9aa2"
  slate         | "Slate"     | "#62748a"
  jasper        | "Jasper"    | "#b8664f"
  flint         | "Flint"     | "#7d7770"
  quartz        | "Quartz"    | "#e6cdd0"
  basalt        | "Basalt"    | "#55555f"
  sandstone     | "Sandstone" | "#c9a06a"
  marble        | "Marble"    | "#d9dcdc"
  shale         | "Shale"     | "#8494a0"
}

const epithets = [
  "Lucky", "Old", "Smooth", "Humble", "Royal", "Wonky", "Plump", "Gloomy", "Handsome", "Chipped",
  "Faithful", "Slippery",
]

pub fn kind(id: PebbleId) -> Stone { Stone.all[(id + id / Stone.all.size * 3) % Stone.all.size] }

pub fn name(id: PebbleId) -> Text { "{epithets[id / Stone.all.size]} {kind(id).title}" }

expect name(0) == "Lucky Sea Glass"

test "no two pebbles share a name" {
  expect Set.of(List.filled_by(pebble_count, id => name(id))).size == pebble_count
}
