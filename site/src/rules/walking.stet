// How penguins get about, without trampling each other's nests.
import ./cast { Home }
import ./penguin { Penguin }
import ./shore { Point }
import ./sight { Side }

// Speeds are in picture units for each tick.
pub const waddle = 1.25
pub const tiptoe = 0.7
pub const swim = 2.2

// The ground that walkers keep off is this far across, and this far up and down, from a nest.
const berth_across = 68.0
const berth_down = 34.0

// A place beside a nest, from which its pebbles can be reached.
pub fn doorstep(home: Home, side: Side) -> Point { home.center().plus(side.sign * 74.0, 4.0) }

// Takes one stride, and returns true if that reaches the goal.
pub fn walk(edit penguin: Penguin, goal: Point, speed: F64 = waddle) -> Bool {
  from = penguin.gaze.at
  if (goal.x - from.x).abs() > 4.0 { penguin.face(goal) }
  penguin.gaze.at = next_step(from, goal, if penguin.is_swimming() { swim } else { speed })
  penguin.is_walking = penguin.gaze.at != goal
  not penguin.is_walking
}

fn is_on(home: Home, point: Point) -> Bool {
  across = (point.x - home.center().x) / berth_across
  down = (point.y - home.center().y) / berth_down
  across * across + down * down < 1.0
}

fn next_step(from: Point, goal: Point, stride: F64) -> Point {
  straight = from.toward(goal, stride)
  in_the_way = Home.all.first_where(
    home => is_on(home, straight) and not is_on(home, goal) and not is_on(home, from)
  )
  nest = in_the_way?.center() else return straight

  // Follow the nest's edge, in whichever direction leads toward the goal.
  squash = berth_down / berth_across
  (along_x, along_y) = ((nest.y - from.y) / squash, (from.x - nest.x) * squash)
  turn = (from.x - nest.x) * (goal.y - nest.y) - (from.y - nest.y) * (goal.x - nest.x)
  sign = if turn < 0.0 { -1.0 } else { 1.0 }
  from.toward(from.plus(along_x * sign, along_y * sign), stride)
}

test "every doorstep can be reached from every other, without crossing a nest" {
  var at = doorstep(each(Home.all), each(Side.all))
  goal = doorstep(each(Home.all), each(Side.all))
  for _ in 0..1100 {
    at = next_step(at, goal, waddle)
    expect not Home.all.any(home => is_on(home, at))
  }

  expect at == goal
}
