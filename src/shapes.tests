fn square(x: Int, y: Int, margin: Size) -> Bounds { Bounds.around(Point { x, y }, margin) }

fn ring_of(corners: [(Int, Int)]) -> Ring {
  points = corners.map(((x, y)) => Point { x, y })
  points + [points[0]]
}

test "a disc includes its rim" {
  disc = Shape.disc(Point { x: 0, y: 0 }, 50)
  expect disc.touches(square(40, 50, 10))
  expect not disc.touches(square(41, 50, 10))
  expect disc.touches(square(0, 0, 1000))
}

test "a polygon is touched from inside, across and around, but not in its notch" {
  letter_u = Shape.polygon(ring_of([
    (0, 0),
    (90, 0),
    (90, 90),
    (60, 90),
    (60, 30),
    (30, 30),
    (30, 90),
    (0, 90),
  ]))

  expect letter_u.touches(square(15, 30, 0))
  expect letter_u.touches(square(45, 45, 500))
  expect letter_u.touches(Bounds { west: -10, east: 100, south: 50, north: 51 })
  expect letter_u.touches(square(45, 60, 15))
  expect not letter_u.touches(square(45, 60, 14))
  expect not letter_u.touches(square(-20, 30, 0))
}

test "a sliver of a polygon is touched, though it passes between the points of the grid" {
  sliver = Shape.polygon(ring_of([(-100, 0), (100, 1), (101, 1)]))
  expect sliver.touches(square(0, each(0, 1), 1))
  expect not sliver.touches(square(0, each(-1, 2), 1))
}

type Near = Int where -8 <= it <= 8
type Margin = Int where 0 <= it <= 3

// The edges of a diamond pass through grid points, so trying each of those gives the exact answer.
test "a diamond is touched just when a point of the square is in it" (
  x: Near,
  y: Near,
  margin: Margin,
  is_clockwise: Bool,
) {
  corners = [(5, 0), (0, 5), (-5, 0), (0, -5)]
  diamond = Shape.polygon(if is_clockwise { ring_of(corners.reversed()) } else { ring_of(corners) })
  var is_touched = false
  for east in x - margin..=x + margin {
    for north in y - margin..=y + margin {
      if east.abs() + north.abs() <= 5 { is_touched = true }
    }
  }

  expect diamond.touches(square(x, y, margin)) == is_touched
}

test "a ring meets itself if its corners are out of order or listed twice" {
  expect not meets_itself(ring_of([(0, 0), (9, 0), (0, 9)]))
  expect not meets_itself(ring_of([(0, 0), (3, 0), (6, 0), (9, 0), (9, 9), (0, 9)]))
  expect meets_itself(ring_of([(0, 0), (9, 0), (0, 9), (9, 9)]))
  expect meets_itself(ring_of([(0, 0), (9, 0), (0, 9), (0, 0), (9, 0), (0, 9)]))
}

test "a ring meets itself if it doubles back along an edge" {
  back = each((-4, 0), (4, 0))
  expect meets_itself(ring_of([(0, 0), (9, 0), back]))
  expect meets_itself(ring_of([(0, 0), (9, 0), back, (0, 9)]))
}
