// Exact geometry on a grid of whole decimetres, with x to the east and y to the north. The net
// moves in floats, but whether it touches something is decided here, where nothing is rounded.
part proofs/shapes

pub data Point { x: Int, y: Int }

// A rectangle that includes its sides.
pub data Bounds { west: Int, east: Int, south: Int, north: Int }
  where west <= east and south <= north

pub spec fn holds(bounds: Bounds, x: Int, y: Int) -> Bool {
  bounds.west <= x <= bounds.east and bounds.south <= y <= bounds.north
}

// The square that reaches `margin` from a point on each side.
pub fn Bounds.around(point: Point, margin: Size) -> Bounds {
  Bounds {
    west: point.x - margin,
    east: point.x + margin,
    south: point.y - margin,
    north: point.y + margin,
  }
}

// The smallest rectangle that holds both.
pub fn Bounds.joined(self, other: Bounds) -> Bounds {
  Bounds {
    west: min(@west, other.west),
    east: max(@east, other.east),
    south: min(@south, other.south),
    north: max(@north, other.north),
  }
}

// The corners of a polygon, with the first one repeated at the end.
pub type Ring = List<Point> where it.size >= 2 and it[0] == it[it.size - 1]

// The smallest rectangle that holds a ring, with a margin on each side.
pub fn Bounds.around_ring(ring: Ring, margin: Size) -> Bounds {
  var bounds = Bounds.around(ring[0], margin)
  for corner in ring { bounds = bounds.joined(Bounds.around(corner, margin)) }
  bounds
}

pub type Shape = disc(center: Point, radius: Size) | polygon(Ring)

// Whether a point is in a shape or on its rim. It's in a polygon if a ray from it crosses an odd
// number of edges.
pub spec fn covers(shape: Shape, x: Int, y: Int) -> Bool {
  match shape {
    :disc(center, radius) =>
      (x - center.x) * (x - center.x) + (y - center.y) * (y - center.y) <= radius * radius
    :polygon(ring) => is_crossed_oddly(ring, ring.size, x, y)
      or any i in 1..ring.size { is_on_edge(ring[i - 1], ring[i], x, y) }
  }
}

// Positive if the point is to the left of the line from a to b, and zero if it's on that line.
pub spec fn side(a: Point, b: Point, x: Int, y: Int) -> Int {
  (b.x - a.x) * (y - a.y) - (b.y - a.y) * (x - a.x)
}

pub spec fn is_on_edge(a: Point, b: Point, x: Int, y: Int) -> Bool {
  side(a, b, x, y) == 0
    and min(a.x, b.x) <= x <= max(a.x, b.x)
    and min(a.y, b.y) <= y <= max(a.y, b.y)
}

// Whether a ray that goes east from the point crosses the edge from a to b.
pub spec fn is_crossed(a: Point, b: Point, x: Int, y: Int) -> Bool {
  (a.y <= y < b.y and side(a, b, x, y) > 0) or (b.y <= y < a.y and side(a, b, x, y) < 0)
}

// Whether that ray crosses an odd number of the edges between the first `count` corners.
pub spec fn is_crossed_oddly(ring: [Point], count: Int, x: Int, y: Int) -> Bool {
  if count < 2 or count > ring.size { return false }
  is_crossed_oddly(ring, count - 1, x, y) != is_crossed(ring[count - 2], ring[count - 1], x, y)
}

// A rectangle for claims to build, whose sides can't overflow.
pub spec data Region { west: Int, east: Int, south: Int, north: Int }

pub spec fn region_of(bounds: Bounds) -> Region {
  Region { west: bounds.west, east: bounds.east, south: bounds.south, north: bounds.north }
}

pub spec fn encloses(outer: Region, inner: Region) -> Bool {
  outer.west <= inner.west
    and inner.east <= outer.east
    and outer.south <= inner.south
    and inner.north <= outer.north
}

pub spec data Fraction { over: Int, under: Int }

// Whether the point that's this fraction of the way from a to b is in the region.
pub spec fn is_in_at(a: Point, b: Point, way: Fraction, region: Region) -> Bool {
  x = a.x * way.under + (b.x - a.x) * way.over
  y = a.y * way.under + (b.y - a.y) * way.over
  way.under > 0
    and 0 <= way.over <= way.under
    and region.west * way.under <= x <= region.east * way.under
    and region.south * way.under <= y <= region.north * way.under
}

pub spec fn passes_through(a: Point, b: Point, region: Region) -> Bool {
  any way: Fraction { is_in_at(a, b, way, region) }
}

// Whether a shape and a region have anything in common. A sliver of a polygon can cross a region
// without covering any point of the grid, so its edges count too.
pub spec fn meets(shape: Shape, region: Region) -> Bool {
  covers_a_point = any x in region.west..=region.east {
    any y in region.south..=region.north { covers(shape, x, y) }
  }

  covers_a_point
    or (shape is :polygon(ring)
      and any i in 1..ring.size { passes_through(ring[i - 1], ring[i], region) })
}

pub proof fn meets_what_encloses(shape: Shape, outer: Region, inner: Region) {
  require encloses(outer, inner)
  claim if meets(shape, inner) { meets(shape, outer) }
}

pub fn Shape.touches(self, bounds: Bounds) -> Bool {
  claim result == meets(self, region_of(bounds))

  match self {
    :disc(center, radius) => disc_touches(center, radius, bounds)
    :polygon(ring) => polygon_touches(ring, bounds)
  }
}

fn disc_touches(center: Point, radius: Size, bounds: Bounds) -> Bool {
  claim result == meets(:disc(center, radius), region_of(bounds))

  across = max(max(bounds.west - center.x, center.x - bounds.east), 0)
  up = max(max(bounds.south - center.y, center.y - bounds.north), 0)
  spec nearest_x = center.x.clamp(bounds.west, bounds.east)
  spec nearest_y = center.y.clamp(bounds.south, bounds.north)
  prove covers(:disc(center, radius), nearest_x, nearest_y)
    == (across * across + up * up <= radius * radius)

  across * across + up * up <= radius * radius
}

// A rectangle that meets no edge is all inside or all outside, so one of its corners decides.
fn polygon_touches(ring: Ring, bounds: Bounds) -> Bool {
  claim result == meets(:polygon(ring), region_of(bounds))

  corner = Point { x: bounds.west, y: bounds.south }
  var is_inside = false
  for i in 1..ring.size {
    invariant is_inside == is_crossed_oddly(ring, i, corner.x, corner.y)

    a = ring[i - 1]
    b = ring[i]
    if edge_touches(a, b, bounds) { return true }
    if (a.y > corner.y) != (b.y > corner.y) and turn(a, b, corner) == (b.y - a.y).sign() {
      is_inside = not is_inside
    }
  }

  prove every x in bounds.west..=bounds.east {
    every y in bounds.south..=bounds.north { covers(:polygon(ring), x, y) == is_inside }
  } by {
    all_in_or_all_out(ring, bounds, x, y)
  }

  is_inside
}

fn edge_touches(a: Point, b: Point, bounds: Bounds) -> Bool {
  claim result == not misses(a, b, bounds)
  claim result == passes_through(a, b, region_of(bounds)) by {
    passes_unless_it_misses(a, b, bounds)
  }

  if max(a.x, b.x) < bounds.west or min(a.x, b.x) > bounds.east { return false }
  if max(a.y, b.y) < bounds.south or min(a.y, b.y) > bounds.north { return false }
  turns = turn(a, b, Point { x: bounds.west, y: bounds.south })
    + turn(a, b, Point { x: bounds.east, y: bounds.south })
    + turn(a, b, Point { x: bounds.west, y: bounds.north })
    + turn(a, b, Point { x: bounds.east, y: bounds.north })
  turns.abs() != 4
}

// 1 if the point is to the left of the line from a to b, -1 if it's to the right, and 0 on it.
fn turn(a: Point, b: Point, point: Point) -> Int {
  claim result == side(a, b, point.x, point.y).sign()

  ((b.x - a.x) * (point.y - a.y) - (b.y - a.y) * (point.x - a.x)).sign()
}

// Whether two edges of a ring meet, other than neighbours at the corner that they share.
pub fn meets_itself(ring: Ring) -> Bool {
  // A triangle's edges are all neighbours, and they overlap if it's flat.
  if ring.size == 4 { return turn(ring[0], ring[1], ring[2]) == 0 }

  for i in 1..ring.size {
    for j in i + 2..ring.size {
      are_neighbours = i == 1 and j == ring.size - 1
      if not are_neighbours and edges_meet(ring[i - 1], ring[i], ring[j - 1], ring[j]) {
        return true
      }
    }
  }

  false
}

fn edges_meet(a: Point, b: Point, c: Point, d: Point) -> Bool {
  edge_touches(a, b, Bounds.around(c, 0).joined(Bounds.around(d, 0)))
    and turn(a, b, c) * turn(a, b, d) <= 0
    and turn(c, d, a) * turn(c, d, b) <= 0
}

// How far it is along each of two edges, as fractions with one denominator.
pub spec data Ways { first: Int, second: Int, under: Int }

// Whether the points that far from a to b and from c to d are at most `gap` apart.
pub spec fn are_within_at(a: Point, b: Point, c: Point, d: Point, ways: Ways, gap: Int) -> Bool {
  x = (a.x - c.x) * ways.under + (b.x - a.x) * ways.first - (d.x - c.x) * ways.second
  y = (a.y - c.y) * ways.under + (b.y - a.y) * ways.first - (d.y - c.y) * ways.second
  ways.under > 0
    and 0 <= ways.first <= ways.under
    and 0 <= ways.second <= ways.under
    and x * x + y * y <= gap * gap * ways.under * ways.under
}

pub spec fn are_within(a: Point, b: Point, c: Point, d: Point, gap: Int) -> Bool {
  any ways: Ways { are_within_at(a, b, c, d, ways, gap) }
}

// Whether some part of a shape is at most `gap` from some part of a polygon, counting the insides
// of both.
pub spec fn is_within(shape: Shape, gap: Int, ring: Ring) -> Bool {
  match shape {
    :disc(center, radius) => covers(:polygon(ring), center.x, center.y) or any j in 1..ring.size {
      are_within(center, center, ring[j - 1], ring[j], radius + gap)
    }
    :polygon(outline) => covers(:polygon(ring), outline[0].x, outline[0].y)
      or covers(shape, ring[0].x, ring[0].y)
      or any i in 1..outline.size {
        any j in 1..ring.size {
          are_within(outline[i - 1], outline[i], ring[j - 1], ring[j], gap)
        }
      }
  }
}

pub fn Shape.comes_within(self, gap: Size, ring: Ring) -> Bool {
  claim if result { is_within(self, gap, ring) }

  match self {
    :disc(center, radius) => polygon_touches(ring, Bounds.around(center, 0))
      or rims_come_within([center, center], ring, radius + gap)
    :polygon(outline) => polygon_touches(ring, Bounds.around(outline[0], 0))
      or polygon_touches(outline, Bounds.around(ring[0], 0))
      or rims_come_within(outline, ring, gap)
  }
}

fn rims_come_within(first: [Point], second: [Point], gap: Int) -> Bool {
  for i in 1..first.size {
    for j in 1..second.size {
      if edges_come_within(first[i - 1], first[i], second[j - 1], second[j], gap) { return true }
    }
  }

  false
}

// Two edges that don't cross are nearest at an end of one of them.
fn edges_come_within(a: Point, b: Point, c: Point, d: Point, gap: Int) -> Bool {
  claim if result { are_within(a, b, c, d, gap) } by {
    within_if_crossing(a, b, c, d, gap)
    within_if_an_end_is(a, b, c, d, gap)
  }

  (turn(a, b, c) * turn(a, b, d) < 0 and turn(c, d, a) * turn(c, d, b) < 0)
    or is_near_edge(a, c, d, gap)
    or is_near_edge(b, c, d, gap)
    or is_near_edge(c, a, b, gap)
    or is_near_edge(d, a, b, gap)
}

fn is_near_edge(point: Point, a: Point, b: Point, gap: Int) -> Bool {
  claim if result { are_within(point, point, a, b, gap) } by {
    within_if_nearest_is(point, a, b, gap)
  }

  (x, y) = (i128(point.x - a.x), i128(point.y - a.y))
  (east, north) = (i128(b.x - a.x), i128(b.y - a.y))
  (along, whole) = (x * east + y * north, east * east + north * north)
  if along <= 0 { return x * x + y * y <= gap * gap }
  if along >= whole {
    return (x - east) * (x - east) + (y - north) * (y - north) <= gap * gap
  }

  aside = y * east - x * north
  aside * aside <= whole * (gap * gap)
}
