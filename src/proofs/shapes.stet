// Why one corner of a rectangle can stand for all of it, when no edge of a polygon meets it, and
// why an edge meets a rectangle just when no straight line separates them. Then, which points of
// two edges show that they come within a gap.
part of shapes

// Whether all four corners of the rectangle are to the left of the line from a to b.
spec fn is_left_of(a: Point, b: Point, bounds: Bounds) -> Bool {
  side(a, b, bounds.west, bounds.south) > 0
    and side(a, b, bounds.east, bounds.south) > 0
    and side(a, b, bounds.west, bounds.north) > 0
    and side(a, b, bounds.east, bounds.north) > 0
}

spec fn is_right_of(a: Point, b: Point, bounds: Bounds) -> Bool {
  side(a, b, bounds.west, bounds.south) < 0
    and side(a, b, bounds.east, bounds.south) < 0
    and side(a, b, bounds.west, bounds.north) < 0
    and side(a, b, bounds.east, bounds.north) < 0
}

// Whether a straight line separates the edge from the rectangle.
spec fn misses(a: Point, b: Point, bounds: Bounds) -> Bool {
  max(a.x, b.x) < bounds.west
    or min(a.x, b.x) > bounds.east
    or max(a.y, b.y) < bounds.south
    or min(a.y, b.y) > bounds.north
    or is_left_of(a, b, bounds)
    or is_right_of(a, b, bounds)
}

proof fn same_side_as_corners(a: Point, b: Point, bounds: Bounds, x: Int, y: Int) {
  claim if holds(bounds, x, y) and is_left_of(a, b, bounds) { side(a, b, x, y) > 0 }
  claim if holds(bounds, x, y) and is_right_of(a, b, bounds) { side(a, b, x, y) < 0 }
}

// A ray crosses every edge that's level with its start and wholly east of it, and none to the west.
proof fn crossed_if_east(a: Point, b: Point, x: Int, y: Int) {
  claim if x < min(a.x, b.x) { is_crossed(a, b, x, y) == ((a.y > y) != (b.y > y)) }
  claim if x > max(a.x, b.x) { not is_crossed(a, b, x, y) }
}

// Whether a corner of the polygon lies between two rays: from the rectangle's south-west corner,
// and from a point in the rectangle at height y.
spec fn is_between_rays(corner: Point, bounds: Bounds, y: Int) -> Bool {
  corner.x > bounds.east and bounds.south < corner.y <= y
}

// The two rays only disagree about an edge that has just one of its ends between them.
proof fn rays_differ_at_ends(a: Point, b: Point, bounds: Bounds, x: Int, y: Int) {
  require misses(a, b, bounds), holds(bounds, x, y)
  claim not is_on_edge(a, b, x, y)
  claim (is_crossed(a, b, x, y) != is_crossed(a, b, bounds.west, bounds.south))
    == (is_between_rays(a, bounds, y) != is_between_rays(b, bounds, y))

  crossed_if_east(a, b, x, y)
  crossed_if_east(a, b, bounds.west, bounds.south)
  same_side_as_corners(a, b, bounds, x, y)
  same_side_as_corners(a, b, bounds, bounds.east, a.y)
  same_side_as_corners(a, b, bounds, bounds.east, b.y)
}

// Along a chain of edges those disagreements cancel, except at the chain's two ends.
proof fn rays_differ_along(ring: [Point], count: Int, bounds: Bounds, x: Int, y: Int) {
  require 1 <= count <= ring.size, holds(bounds, x, y)
  require every i in 1..ring.size { misses(ring[i - 1], ring[i], bounds) }
  claim (is_crossed_oddly(ring, count, x, y)
      != is_crossed_oddly(ring, count, bounds.west, bounds.south))
    == (is_between_rays(ring[0], bounds, y) != is_between_rays(ring[count - 1], bounds, y))

  if count > 1 {
    rays_differ_along(ring, count - 1, bounds, x, y)
    rays_differ_at_ends(ring[count - 2], ring[count - 1], bounds, x, y)
  }
}

// A ring ends where it began, so there they all cancel.
proof fn all_in_or_all_out(ring: Ring, bounds: Bounds, x: Int, y: Int) {
  require holds(bounds, x, y)
  require every i in 1..ring.size { misses(ring[i - 1], ring[i], bounds) }
  claim covers(:polygon(ring), x, y) == is_crossed_oddly(ring, ring.size, bounds.west, bounds.south)

  rays_differ_along(ring, ring.size, bounds, x, y)
  prove every i in 1..ring.size { not is_on_edge(ring[i - 1], ring[i], x, y) } by {
    rays_differ_at_ends(ring[i - 1], ring[i], bounds, x, y)
  }
}

proof fn passes_unless_it_misses(a: Point, b: Point, bounds: Bounds) {
  claim passes_through(a, b, region_of(bounds)) == not misses(a, b, bounds)

  if misses(a, b, bounds) {
    prove every way: Fraction { not is_in_at(a, b, way, region_of(bounds)) } by {
      stays_out(a, b, bounds, way)
    }
  } else {
    enters(a, b, bounds)
  }
}

proof fn stays_out(a: Point, b: Point, bounds: Bounds, way: Fraction) {
  require misses(a, b, bounds)
  claim not is_in_at(a, b, way, region_of(bounds))

  if not is_in_at(a, b, way, region_of(bounds)) { return }

  // A point of the edge is between its ends in x,
  stays_between(a.x, b.x, way, bounds.west, bounds.east)

  // and in y.
  stays_between(a.y, b.y, way, bounds.south, bounds.north)
}

// The corners that are furthest to the left and to the right of the line from a to b.
spec fn outermost_corners(a: Point, b: Point, bounds: Bounds) -> (Point, Point) {
  (left_x, right_x) = if b.y > a.y {
    (bounds.west, bounds.east)
  } else {
    (bounds.east, bounds.west)
  }

  (left_y, right_y) = if b.x > a.x {
    (bounds.north, bounds.south)
  } else {
    (bounds.south, bounds.north)
  }

  (Point { x: left_x, y: left_y }, Point { x: right_x, y: right_y })
}

proof fn stays_between(from: Int, to: Int, way: Fraction, low: Int, high: Int) {
  require way.under > 0, 0 <= way.over <= way.under
  require low * way.under <= from * way.under + (to - from) * way.over <= high * way.under
  claim low <= max(from, to) and min(from, to) <= high
}

// How far a coordinate has gone on its way when it first comes between two limits.
spec fn entry(from: Int, to: Int, low: Int, high: Int) -> Fraction {
  if from < low { return Fraction { over: low - from, under: to - from } }
  if from > high { return Fraction { over: from - high, under: from - to } }
  Fraction { over: 0, under: 1 }
}

// How far it has gone when it's last between them.
spec fn exit(from: Int, to: Int, low: Int, high: Int) -> Fraction {
  if to > high { return Fraction { over: high - from, under: to - from } }
  if to < low { return Fraction { over: from - low, under: from - to } }
  Fraction { over: 1, under: 1 }
}

spec fn is_at_most(a: Fraction, b: Fraction) -> Bool { a.over * b.under <= b.over * a.under }

proof fn between_entry_and_exit(from: Int, to: Int, low: Int, high: Int, way: Fraction) {
  require low <= high, low <= max(from, to), min(from, to) <= high
  require way.under > 0, 0 <= way.over <= way.under
  require is_at_most(entry(from, to, low, high), way), is_at_most(way, exit(from, to, low, high))
  claim low * way.under <= from * way.under + (to - from) * way.over <= high * way.under
}

proof fn within_outermost_corners(a: Point, b: Point, bounds: Bounds, x: Int, y: Int) {
  require holds(bounds, x, y)

  spec left = outermost_corners(a, b, bounds).0
  spec right = outermost_corners(a, b, bounds).1
  claim side(a, b, left.x, left.y) >= side(a, b, x, y)
  claim side(a, b, right.x, right.y) <= side(a, b, x, y)
}

proof fn has_corners_on_both_sides(a: Point, b: Point, bounds: Bounds) {
  require not is_left_of(a, b, bounds), not is_right_of(a, b, bounds)

  spec left = outermost_corners(a, b, bounds).0
  spec right = outermost_corners(a, b, bounds).1
  claim side(a, b, left.x, left.y) >= 0 >= side(a, b, right.x, right.y)

  within_outermost_corners(a, b, bounds, bounds.west, bounds.south)
  within_outermost_corners(a, b, bounds, bounds.east, bounds.south)

  // The argument covers all four corners, though the prover finds these two by itself.
  within_outermost_corners(a, b, bounds, bounds.west, bounds.north)
  within_outermost_corners(a, b, bounds, bounds.east, bounds.north)
}

proof fn neither_leaves_first(a: Point, b: Point, bounds: Bounds) {
  require bounds.west <= max(a.x, b.x), min(a.x, b.x) <= bounds.east
  require bounds.south <= max(a.y, b.y), min(a.y, b.y) <= bounds.north

  spec left = outermost_corners(a, b, bounds).0
  spec right = outermost_corners(a, b, bounds).1

  require side(a, b, left.x, left.y) >= 0 >= side(a, b, right.x, right.y)

  claim is_at_most(
    entry(a.x, b.x, bounds.west, bounds.east),
    exit(a.y, b.y, bounds.south, bounds.north),
  )

  claim is_at_most(
    entry(a.y, b.y, bounds.south, bounds.north),
    exit(a.x, b.x, bounds.west, bounds.east),
  )
}

// An edge enters the rectangle when the later of its two coordinates does. The line has corners on
// both sides, so the other coordinate hasn't left by then.
proof fn enters(a: Point, b: Point, bounds: Bounds) {
  require not misses(a, b, bounds)
  claim passes_through(a, b, region_of(bounds))

  has_corners_on_both_sides(a, b, bounds)
  neither_leaves_first(a, b, bounds)
  by_x = entry(a.x, b.x, bounds.west, bounds.east)
  by_y = entry(a.y, b.y, bounds.south, bounds.north)
  way = if is_at_most(by_x, by_y) { by_y } else { by_x }
  between_entry_and_exit(a.x, b.x, bounds.west, bounds.east, way)
  between_entry_and_exit(a.y, b.y, bounds.south, bounds.north, way)
  prove is_in_at(a, b, way, region_of(bounds))
}

proof fn within_at(a: Point, b: Point, c: Point, d: Point, ways: Ways, gap: Int) {
  claim if are_within_at(a, b, c, d, ways, gap) { are_within(a, b, c, d, gap) }
}

// The nearest part of an edge is one of its ends, or the foot of the perpendicular.
proof fn within_if_nearest_is(point: Point, a: Point, b: Point, gap: Int) {
  spec x = point.x - a.x
  spec y = point.y - a.y
  spec east = b.x - a.x
  spec north = b.y - a.y
  spec along = x * east + y * north
  spec whole = east * east + north * north
  spec aside = y * east - x * north
  claim if x * x + y * y <= gap * gap { are_within(point, point, a, b, gap) }
  claim if (x - east) * (x - east) + (y - north) * (y - north) <= gap * gap {
    are_within(point, point, a, b, gap)
  }

  claim if 0 < along < whole and aside * aside <= whole * (gap * gap) {
    are_within(point, point, a, b, gap)
  }

  within_at(point, point, a, b, Ways { first: 0, second: 0, under: 1 }, gap)
  within_at(point, point, a, b, Ways { first: 0, second: 1, under: 1 }, gap)
  foot_is_within(x, y, east, north, gap)
  within_at(point, point, a, b, Ways { first: 0, second: along, under: whole }, gap)
}

// The offset from that foot to the point is square to the edge, and as long as the point is aside.
proof fn foot_is_within(x: Int, y: Int, east: Int, north: Int, gap: Int) {
  spec along = x * east + y * north
  spec whole = east * east + north * north
  spec aside = y * east - x * north
  spec off_x = x * whole - east * along
  spec off_y = y * whole - north * along
  claim if aside * aside <= whole * (gap * gap) {
    off_x * off_x + off_y * off_y <= gap * gap * whole * whole
  }
}

// Edges that cross have a point in common.
proof fn within_if_crossing(a: Point, b: Point, c: Point, d: Point, gap: Int) {
  claim if side(a, b, c.x, c.y).sign() * side(a, b, d.x, d.y).sign() < 0
      and side(c, d, a.x, a.y).sign() * side(c, d, b.x, b.y).sign() < 0 {
    are_within(a, b, c, d, gap)
  }

  first = side(c, d, a.x, a.y)
  second = -side(a, b, c.x, c.y)
  under = first - side(c, d, b.x, b.y)
  prove under == second + side(a, b, d.x, d.y)
  prove (a.x - c.x) * under + (b.x - a.x) * first - (d.x - c.x) * second == 0
  prove (a.y - c.y) * under + (b.y - a.y) * first - (d.y - c.y) * second == 0
  within_at(a, b, c, d, Ways { first, second, under }, gap)
  within_at(a, b, c, d, Ways { first: -first, second: -second, under: -under }, gap)
}

proof fn within_if_an_end_is(a: Point, b: Point, c: Point, d: Point, gap: Int) {
  claim if are_within(a, a, c, d, gap)
      or are_within(b, b, c, d, gap)
      or are_within(c, c, a, b, gap)
      or are_within(d, d, a, b, gap) {
    are_within(a, b, c, d, gap)
  }

  prove every ways: Ways {
    if are_within_at(a, a, c, d, ways, gap) { are_within(a, b, c, d, gap) }
  } by {
    within_at(a, b, c, d, Ways { ..ways, first: 0 }, gap)
  }

  prove every ways: Ways {
    if are_within_at(b, b, c, d, ways, gap) { are_within(a, b, c, d, gap) }
  } by {
    within_at(a, b, c, d, Ways { ..ways, first: ways.under }, gap)
  }

  prove every ways: Ways {
    if are_within_at(c, c, a, b, ways, gap) { are_within(a, b, c, d, gap) }
  } by {
    within_at(a, b, c, d, Ways { ..ways, first: ways.second, second: 0 }, gap)
  }

  prove every ways: Ways {
    if are_within_at(d, d, a, b, ways, gap) { are_within(a, b, c, d, gap) }
  } by {
    within_at(a, b, c, d, Ways { ..ways, first: ways.second, second: ways.under }, gap)
  }
}
