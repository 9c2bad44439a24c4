// The six nesting sites, and the pair that comes back to each of them every year.
import json { Json }
import ./shore { Point }

// `ground` is the height of the bare site, in centimeters.
pub table Home | title: Str    | ground: Int | x: F64 | color: Literal {
  turnstile    | "Turnstile"   | 24          | 155.0  | "#e2574c"
  front_seat   | "Front Seat"  | 14          | 330.0  | "#f0a62e"
  gift_shop    | "Gift Shop"   | 30          | 510.0  | "#4aa85c"
  splash_zone  | "Splash Zone" | 12          | 690.0  | "#3a8fe0"
  photo_spot   | "Photo Spot"  | 27          | 870.0  | "#9a6ae0"
  lifebuoy     | "Lifebuoy"    | 18          | 1045.0 | "#ea6fae"
}

pub Home is Json

pub table Bird | title: Str | home: Home {
  mabel        | "Mabel"    | :turnstile
  otto         | "Otto"     | :turnstile
  pip          | "Pip"      | :front_seat
  juno         | "Juno"     | :front_seat
  duchess      | "Duchess"  | :gift_shop
  monty        | "Monty"    | :gift_shop
  squid        | "Squid"    | :splash_zone
  bea          | "Bea"      | :splash_zone
  flash        | "Flash"    | :photo_spot
  greta        | "Greta"    | :photo_spot
  bobbin       | "Bobbin"   | :lifebuoy
  wren         | "Wren"     | :lifebuoy
}

pub Bird is Json

pub fn Home.center(self) -> Point { Point(@x, shore.contour(F64(@ground))) }

pub fn Home.owners(self) -> List<Bird> {
  claim result == [Bird.all[2 * Int(self)], Bird.all[2 * Int(self) + 1]]

  Bird.all.filter(bird => bird.home == self)
}

pub fn Bird.partner(self) -> Bird {
  claim result != self and result.home == @home

  Bird.all[if Int(self) % 2 == 0 { Int(self) + 1 } else { Int(self) - 1 }]
}

expect Home.all.all(home => home.owners().size == 2)
