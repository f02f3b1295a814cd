// Checks that there's water under all that the net passes over, and not just under its joints.
//
// It looks ever more closely, and stops as soon as the water is deep enough: first at a patch of
// the chart around the whole net, then at one around each link, and then at thin slices of that.
import ./net { Joint }
import ./river { Edge, Profile, River, Spot, Vector, Water, leftness }
import ./tide { Tide }

// In less water than this, the net and its boat are aground.
const afloat_m = 0.5

// A shoal may stop a net that's up to this far from it.
const sounding_m = 5.0

pub data Aground {}

// Fails with Aground if it's too shallow.
pub fn water_afloat(river: River, spot: Spot, tide: Tide) -> Water {
  water = river.water_at(spot, tide)
  if water.depth_m < afloat_m { fail Aground {} }
  water
}

// Fails with Aground or Edge.bank unless there's water under all that the net passes over. A groyne
// or a ridge can be narrow enough to lie between two joints, or between two steps.
pub fn check_passage(before: [Joint], after: [Joint], river: River, tide: Tide) {
  var whole = Patch.at(before[0].spot)
  for link in 1..before.size { whole.include(patch_passed(before, after, link, river)) }

  // The water is usually deep all around the net, which saves sounding under each link.
  if whole.least_depth_m(river, tide) >= afloat_m { return }
  for link in 1..before.size {
    patch = patch_passed(before, after, link, river)
    if patch.least_depth_m(river, tide) >= afloat_m { continue }
    if has_shoal(tour_passed(before, after, link), patch, river, tide) { fail Aground {} }
  }
}

// A closed path along every line between two corners of what a link passes. Which of those lines
// are on the outside depends on how the link twists, so the tour takes in all six.
//
// It crosses itself, which does no harm, since nothing asks what's inside it. `has_shoal` only cuts
// it into slices and sounds the patch around each slice's points. The outer lines give the
// outermost points, and the others only add points between those.
fn tour_passed(before: [Joint], after: [Joint], end: Size) -> [Vector; 8] {
  (a, b) = (before[end].position, after[end].position)
  (c, d) = (after[end - 1].position, before[end - 1].position)
  [a, b, c, d, a, c, b, d]
}

// A part of the river. It goes from `first` to `last`, counted in reaches from the top of the
// chart, and from `left` to `right` as a Spot's `across` does.
data Patch { first: F64, last: F64, left: F64, right: F64 }

fn Patch.at(spot: Spot) -> Patch {
  reaches = F64(spot.reach) + spot.along
  Patch { first: reaches, last: reaches, left: spot.across, right: spot.across }
}

fn Patch.include(edit self, other: Patch) {
  if other.first < @first { @first = other.first }
  if other.last > @last { @last = other.last }
  if other.left < @left { @left = other.left }
  if other.right > @right { @right = other.right }
}

// The patch around what's passed by the link that ends at this joint.
fn patch_passed(before: [Joint], after: [Joint], end: Size, river: River) -> Patch {
  (a, b, c, d) = (before[end], after[end], after[end - 1], before[end - 1])
  var patch = Patch.at(a.spot)
  patch.include(Patch.at(b.spot))
  patch.include(Patch.at(c.spot))
  patch.include(Patch.at(d.spot))
  if a.spot.reach == b.spot.reach == c.spot.reach == d.spot.reach { return patch }

  include_crossings(edit patch, a, b, river)
  include_crossings(edit patch, b, c, river)
  include_crossings(edit patch, c, d, river)
  include_crossings(edit patch, d, a, river)

  // A link that twists passes over water that's outside those four sides.
  include_crossings(edit patch, a, c, river)
  include_crossings(edit patch, d, b, river)
  patch
}

fn include_crossings(edit patch: Patch, from: Joint, to: Joint, river: River) {
  for reach in min(from.spot.reach, to.spot.reach)..max(from.spot.reach, to.spot.reach) {
    patch.include(crossing(reach + 1, from.position, to.position, river))
  }
}

// Where the straight line between two points crosses the section at the top of a reach, as seen
// from both sides. Fails with Edge.bank if it misses the section, which it can only do over land.
fn crossing(reach: Size, from: Vector, to: Vector, river: River) -> Patch {
  (before, after) = (river.seaward_of(reach, from), river.seaward_of(reach, to))
  way = if before == 0.0 { 0.0 } else { before / (before - after) }
  section = river.profiles[reach]
  span = section.right - section.left
  across = (from.mix(to, way) - section.left).dot(span) / span.length_squared()
  if not (0.0 <= way <= 1.0 and 0.0 <= across <= 1.0) { fail Edge.bank }
  above = river.reaches[reach - 1].on_upper(across)
  Patch { first: F64(reach), last: F64(reach), left: min(across, above), right: max(across, above) }
}

fn Patch.least_depth_m(self, river: River, tide: Tide) -> F64 {
  var least = F64.infinity()
  for reach in reach_at(@first, river)..=reach_at(@last, river) {
    least = min(least, @least_depth_in(reach, river, tide))
  }

  least
}

fn reach_at(reaches: F64, river: River) -> Int { reaches.to_int_clamped(0, river.reaches.size - 1) }

// The depth changes evenly down the reach and between readings, so it's least at an edge of the
// patch or in line with a reading.
fn Patch.least_depth_in(self, reach: Size, river: River, tide: Tide) -> F64 {
  var least = min(@least_in_line(reach, @left, river), @least_in_line(reach, @right, river))
  for across in readings_between(@left, @right, river.profiles[reach]) {
    least = min(least, @least_in_line(reach, across, river))
  }

  lines = river.reaches[reach]
  (left, right) = (lines.on_lower(@left), lines.on_lower(@right))
  for across in readings_between(left, right, river.profiles[reach + 1]) {
    least = min(least, @least_in_line(reach, lines.on_upper(across), river))
  }

  least + tide.height_m
}

fn Patch.least_in_line(self, reach: Size, across: F64, river: River) -> F64 {
  (upper_m, lower_m) = river.depths_in_line(reach, across)
  fall_m = lower_m - upper_m
  end = if fall_m > 0.0 { @first } else { @last }
  upper_m + fall_m * (end - F64(reach)).clamp(0.0, 1.0)
}

// The fractions of a section's width at which it has readings, from one fraction to another.
fn readings_between(left: F64, right: F64, section: Profile) -> [F64] {
  rest = section.fractions[section.fractions.partition_point(fraction => fraction <= left)..]
  rest[..rest.partition_point(fraction => fraction < right)]
}

// Whether the net would be aground anywhere among the points of a tour, which the patch has to
// hold. It may also be true if that's only so within `sounding_m` of them.
fn has_shoal(tour: [Vector], patch: Patch, river: River, tide: Tide) -> Bool {
  for reach in reach_at(patch.first, river)..=reach_at(patch.last, river) {
    if has_shoal_in(Slice { reach, first: 0.0, last: 1.0 }, tour, river, tide) { return true }
  }

  false
}

// All of a reach's width, from one `along` to another.
data Slice { reach: Size, first: F64, last: F64 }

// Where the banks turn, the patch around a tour can reach far from it. The patch around a thin
// slice of it can't, so a slice that may have a shoal is halved until it's thin.
fn has_shoal_in(slice: Slice, tour: [Vector], river: River, tide: Tide) -> Bool {
  Slice { reach, first, last } = slice
  (top_left, top_right) = line_across(reach, first, river)
  (foot_left, foot_right) = line_across(reach, last, river)
  below_top = part_where(tour, corner => leftness(top_left, top_right, corner))
  part = part_where(below_top, corner => -leftness(foot_left, foot_right, corner))
  if part.is_empty() { return false }

  var patch = Patch.at(river.spot_in(reach, part[0]))
  for corner in part[1..] { patch.include(Patch.at(river.spot_in(reach, corner))) }
  if patch.least_depth_in(reach, river, tide) >= afloat_m { return false }
  if max((foot_left - top_left).length(), (foot_right - top_right).length()) <= sounding_m {
    return true
  }

  middle = (first + last) / 2.0
  has_shoal_in(Slice { ..slice, last: middle }, part, river, tide)
    or has_shoal_in(Slice { ..slice, first: middle }, part, river, tide)
}

// The ends of the line that has slid this far down a reach. Unlike `mix`, this is exact at both
// sections, so nothing can fall between two reaches.
fn line_across(reach: Size, along: F64, river: River) -> (Vector, Vector) {
  (upper, lower) = (river.profiles[reach], river.profiles[reach + 1])
  (
    upper.left * (1.0 - along) + lower.left * along,
    upper.right * (1.0 - along) + lower.right * along,
  )
}

// The part of a tour that's on a line or to one side of it, where `side` is positive.
fn part_where(tour: [Vector], side: fn(Vector) -> F64) -> List<Vector> {
  var part = List<Vector>()
  for i, from in tour {
    to = tour[(i + 1) % tour.size]
    (before, after) = (side(from), side(to))
    if before >= 0.0 { part.push(from) }
    if before * after < 0.0 { part.push(from.mix(to, before / (before - after))) }
  }

  part
}
