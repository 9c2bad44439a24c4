// What falls on the park when it becomes a sanctuary.
import browser
import ../rules/cast { Home }
import ../rules/shore { Point, depth, width }
import ./paint { Pen, box, placed, scatter }

pub fn draw(pen: Pen, time: F64) {
  for i in 0..140 {
    x = scatter(i + 200) * width + (time * 1.5 + F64(i)).sin() * 18.0
    y = (scatter(i + 400) * depth + time * (50.0 + scatter(i) * 70.0)) % depth
    color = Home.all[i % Home.all.size].color
    placed(pen, Point(x, y), time * 3.0 + F64(i), () => box(pen, -7.0, -3.5, 14.0, 7.0, color))
  }
}
