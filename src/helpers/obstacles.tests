// Hazards in metres, for tests that write them into a survey and measure them without the grid.
import math { pi }
import ../hazards { Kind }
import ../river { Vector }
import ./basics { distance_to_link }

// A snag is one corner with a radius, and an area is several with none.
pub data Obstacle { kind: Kind, corners: List<Vector>, radius_m: F64 }

// A disc or an arrowhead that begins at `tip`, and lies beyond it in the direction of a unit
// vector.
pub fn obstacle_at(kind: Kind, tip: Vector, away: Vector, size_m: F64) -> Obstacle {
  if kind == :snag {
    return Obstacle { kind, corners: [tip + away * size_m], radius_m: size_m }
  }

  corners = [(0.0, 0.0), (3.0, 1.0), (2.0, 0.0), (3.0, -1.0)].map(
    ((on, aside)) => tip + (away * on + away.perpendicular() * aside) * size_m
  )
  Obstacle {
    kind,
    corners: if kind == :lane { corners } else { corners.reversed() },
    radius_m: 0.0,
  }
}

pub fn Obstacle.json_list(self, kind: Kind) -> Text {
  if @kind != kind { return "[]" }
  corners = @corners.map(corner => "[{corner.x}, {corner.y}]").join(", ")
  shape = if kind == :snag {
    "\"at\": {corners}, \"radius_m\": {@radius_m}"
  } else {
    "\"outline\": [{corners}]"
  }

  `[{"name": "Obstacle", ` + shape + "}]"
}

// The distance between two polygons, which is 0 if they overlap.
pub fn gap_between(first: [Vector], second: [Vector]) -> F64 {
  if surrounds(first, second[0]) or surrounds(second, first[0]) { return 0.0 }
  var gap = F64.infinity()
  for i, a in first {
    b = first[(i + 1) % first.size]
    for j, c in second {
      d = second[(j + 1) % second.size]
      if separates(a, b, c, d) and separates(c, d, a, b) { return 0.0 }
      gap = min(gap, min(distance_to_link(a, c, d), distance_to_link(c, a, b)))
    }
  }

  gap
}

// Whether c and d are on opposite sides of the line through a and b.
fn separates(a: Vector, b: Vector, c: Vector, d: Vector) -> Bool {
  (b - a).cross(c - a) * (b - a).cross(d - a) < 0.0
}

// Seen from inside, a polygon's edges add up to a full turn.
fn surrounds(corners: [Vector], point: Vector) -> Bool {
  var angle = 0.0
  for i, corner in corners {
    (from, to) = (corner - point, corners[(i + 1) % corners.size] - point)
    angle += from.cross(to).atan2(from.dot(to))
  }

  angle.abs() > pi
}
