// The shapes on the farm's sketch map, which is 640 wide and 360 high and isn't to scale.
import ./farm { Paddock }
import ./plan { Usage }
import ./round { days_on_first }

pub data Point { x: Int, y: Int }

// A field's corners, clockwise from its top left.
pub fn field(paddock: Paddock) -> List<Point> {
  corners = match paddock {
    :home_field => [(70, 40), (196, 22), (204, 158), (74, 166)]
    :long_meadow => [(196, 22), (376, 30), (368, 150), (204, 158)]
    :spring_bank => [(376, 30), (478, 16), (488, 160), (368, 150)]
    :top_moor => [(478, 16), (622, 28), (612, 170), (488, 160)]
    :oak_piece => [(484, 176), (610, 186), (622, 312), (492, 322)]
    :far_ley => [(340, 167), (484, 176), (492, 322), (348, 300)]
    :river_flat => [(184, 175), (340, 167), (348, 300), (176, 314)]
    :mill_close => [(76, 182), (184, 175), (176, 314), (66, 294)]
  }

  corners.map(((x, y)) => Point { x, y })
}

// Strips run from left to right, and each is as wide as its share of the days.
pub fn strip_of(paddock: Paddock, usage: Usage, strip: Int) -> List<Point> {
  corners = field(paddock)
  (before, through) = (days_on_first(usage, strip), days_on_first(usage, strip + 1))
  [
    part_way(corners[0], corners[1], before, usage.days),
    part_way(corners[0], corners[1], through, usage.days),
    part_way(corners[3], corners[2], through, usage.days),
    part_way(corners[3], corners[2], before, usage.days),
  ]
}

fn part_way(from: Point, to: Point, part: Int, whole: Int) -> Point {
  Point { x: from.x + (to.x - from.x) * part / whole, y: from.y + (to.y - from.y) * part / whole }
}

pub fn middle(corners: [Point]) -> Point {
  Point { x: corners.sum(it => it.x) / corners.size, y: corners.sum(it => it.y) / corners.size }
}

pub fn points_text(corners: [Point]) -> Text { corners.map(it => "{it.x},{it.y}").join(" ") }

expect strip_of(:far_ley, Usage { days: 5 }, 0) == field(:far_ley)

expect points_text(strip_of(:home_field, Usage { days: 5, strips: 2 }, 1))
  == "145,30 196,22 204,158 152,162"
