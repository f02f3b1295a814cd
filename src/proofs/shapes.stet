// Why one corner of a rectangle can stand for all of it, when no edge of a polygon meets it.
part of shapes

// Whether all four corners of the rectangle are to the left of the line from a to b.
spec fn is_left_of(a: Point, b: Point, bounds: Bounds) -> Bool {
  side(a, b, bounds.west, bounds.south) > 0
    and side(a, b, bounds.east, bounds.south) > 0
    and side(a, b, bounds.west, bounds.north) > 0
    and side(a, b, bounds.east, bounds.north) > 0
}

spec fn is_right_of(a: Point, b: Point, bounds: Bounds) -> Bool {
  side(a, b, bounds.west, bounds.south) < 0
    and side(a, b, bounds.east, bounds.south) < 0
    and side(a, b, bounds.west, bounds.north) < 0
    and side(a, b, bounds.east, bounds.north) < 0
}

// Whether a straight line separates the edge from the rectangle.
spec fn misses(a: Point, b: Point, bounds: Bounds) -> Bool {
  max(a.x, b.x) < bounds.west
    or min(a.x, b.x) > bounds.east
    or max(a.y, b.y) < bounds.south
    or min(a.y, b.y) > bounds.north
    or is_left_of(a, b, bounds)
    or is_right_of(a, b, bounds)
}

proof fn same_side_as_corners(a: Point, b: Point, bounds: Bounds, x: Int, y: Int) {
  claim if holds(bounds, x, y) and is_left_of(a, b, bounds) { side(a, b, x, y) > 0 }
  claim if holds(bounds, x, y) and is_right_of(a, b, bounds) { side(a, b, x, y) < 0 }
}

// A ray crosses every edge that's level with its start and wholly east of it, and none to the west.
proof fn crossed_if_east(a: Point, b: Point, x: Int, y: Int) {
  claim if x < min(a.x, b.x) { is_crossed(a, b, x, y) == ((a.y > y) != (b.y > y)) }
  claim if x > max(a.x, b.x) { not is_crossed(a, b, x, y) }
}

// Whether a corner of the polygon lies between two rays: from the rectangle's south-west corner,
// and from a point in the rectangle at height y.
spec fn is_between_rays(corner: Point, bounds: Bounds, y: Int) -> Bool {
  corner.x > bounds.east and bounds.south < corner.y <= y
}

// The two rays only disagree about an edge that has just one of its ends between them.
proof fn rays_differ_at_ends(a: Point, b: Point, bounds: Bounds, x: Int, y: Int) {
  require misses(a, b, bounds), holds(bounds, x, y)
  claim not is_on_edge(a, b, x, y)
  claim (is_crossed(a, b, x, y) != is_crossed(a, b, bounds.west, bounds.south))
    == (is_between_rays(a, bounds, y) != is_between_rays(b, bounds, y))

  crossed_if_east(a, b, x, y)
  crossed_if_east(a, b, bounds.west, bounds.south)
  same_side_as_corners(a, b, bounds, x, y)
  same_side_as_corners(a, b, bounds, bounds.east, a.y)
  same_side_as_corners(a, b, bounds, bounds.east, b.y)
}

// Along a chain of edges those disagreements cancel, except at the chain's two ends.
proof fn rays_differ_along(ring: [Point], count: Int, bounds: Bounds, x: Int, y: Int) {
  require 1 <= count <= ring.size, holds(bounds, x, y)
  require every i in 1..ring.size { misses(ring[i - 1], ring[i], bounds) }
  claim (is_crossed_oddly(ring, count, x, y)
      != is_crossed_oddly(ring, count, bounds.west, bounds.south))
    == (is_between_rays(ring[0], bounds, y) != is_between_rays(ring[count - 1], bounds, y))

  if count > 1 {
    rays_differ_along(ring, count - 1, bounds, x, y)
    rays_differ_at_ends(ring[count - 2], ring[count - 1], bounds, x, y)
  }
}

// A ring ends where it began, so there they all cancel.
proof fn all_in_or_all_out(ring: Ring, bounds: Bounds, x: Int, y: Int) {
  require holds(bounds, x, y)
  require every i in 1..ring.size { misses(ring[i - 1], ring[i], bounds) }
  claim covers(:polygon(ring), x, y) == is_crossed_oddly(ring, ring.size, bounds.west, bounds.south)

  rays_differ_along(ring, ring.size, bounds, x, y)
  prove every i in 1..ring.size { not is_on_edge(ring[i - 1], ring[i], x, y) } by {
    rays_differ_at_ends(ring[i - 1], ring[i], bounds, x, y)
  }
}
