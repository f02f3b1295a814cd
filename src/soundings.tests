// Tests that a net is stopped by the shoals and the groynes that it reaches, and by no others.
import random
import vectors { vec2 }
import ./drift { Limit, Place }
import ./helpers/basics { at, distance_to_link, is_close, panel, rig_of }
import ./helpers/rivers {
  Banks, banks_at, brief_fishery_on, fishery_on, full_ebb, midstream, plain_water, raised_ebb,
  straight_sections,
}
import ./net { Net }
import ./river { Bearing, Depth, Reading, Section, heading }

// This current runs due north and south, whatever is in its way.
const due_north = Reading { ..plain_water, ebb_toward: 0.0, flood_toward: 180.0 }

// The depths across a river that's deep, but for a dry peak that's 2 m wide at its foot.
fn peaked(east: F64) -> List<(F64, Depth)> {
  [(0.0, 20.0), (east - 1.0, 20.0), (east, -5.0), (east + 1.0, 20.0), (1000.0, 20.0)]
}

// A river that's deep and 1000 m wide, except within half a metre of this section.
fn river_with(odd: Section) -> River {
  north = odd.left[1]
  River.new([
    banks_at(0.0).even(due_north),
    banks_at(north - 0.5).even(due_north),
    odd,
    banks_at(north + 0.5).even(due_north),
    banks_at(20_000.0).even(due_north),
  ])
}

type NarrowThing = groyne | bar | pinnacle
type East = Int where 401 <= it <= 599
type Way = Int where 10 <= it <= 150

test "a track stops within a step of something too narrow for any joint to land on" (
  thing: NarrowThing,
  east: East,
  way: Way,
  is_ebb: Bool,
) {
  (start, sign) = if is_ebb { (at("2027-01-09 21:00"), 1) } else { (at("2027-01-10 03:00"), -1) }
  north = 5000 + sign * way
  odd = match thing {
    :groyne => banks_at(F64(north), F64(east)).sounded([(0.0, 20.0), (400.0, 20.0)], due_north)
    :bar => banks_at(F64(north)).even(Reading { ..due_north, depth_m: -5.0 })
    :pinnacle => banks_at(F64(north)).sounded(peaked(F64(east)), due_north)
  }

  drift = fishery_on(river_with(odd)).follow(midstream, start)
  expect drift.ending == if thing == :groyne { Limit.bank } else { Limit.aground }
  for point in drift.track.frames[drift.track.frames.size - 1] {
    expect 0 <= (north * 10 - point.y) * sign <= 50
  }
}

test "a net can't be set across a narrow ridge or a groyne, but can drift beside one" {
  start = at("2027-01-09 21:00")
  ridged =
    fishery_on(River.new(straight_sections(banks => banks.sounded(peaked(455.0), due_north))))
  expect ridged.follow(midstream, start) fails Limit.aground
  groyne = banks_at(5105.0, 455.0).sounded([(0.0, 20.0), (400.0, 20.0)], due_north)
  groyned = fishery_on(river_with(groyne))
  expect groyned.follow(Place { ..midstream, toward: 0.0 }, start) fails Limit.off_chart

  beside = Place { ..midstream, from: [456.0, 5000.0] }
  expect ridged.follow(beside, start).ending == :longest
  expect groyned.follow(beside, start).ending == :longest
}

test "a slanting net leaves behind a pinnacle that's only inside the patch around all of it" {
  fishery = fishery_on(river_with(banks_at(5020.0).sounded(peaked(520.0), due_north)))
  expect fishery.follow(Place { ..midstream, toward: 45.0 }, at("2027-01-09 21:00")).ending
    == :longest
}

test "a link that's carried sideways stops before the tip of a groyne" {
  westward = Reading { ..due_north, ebb_toward: 270.0 }
  sections = [
    banks_at(0.0).even(westward),
    banks_at(5104.5).even(westward),
    banks_at(5105.0, 382.0).sounded([(0.0, 20.0), (600.0, 20.0)], westward),
    banks_at(5105.5).even(westward),
    banks_at(20_000.0).even(westward),
  ]

  drift = fishery_on(River.new(sections))
    .follow(Place { ..midstream, toward: 0.0 }, at("2027-01-09 21:00"))
  expect drift.ending == :bank and drift.track.frames.size == 4
}

test "a net can't be set between a dry sandbank and the shore" {
  sandbank: List<(F64, Depth)> = [(400.0, -4.0), (700.0, 10.0)]
  fishery = fishery_on(River.new(straight_sections(banks => banks.sounded(sandbank, due_north))))
  inshore = Place { ..midstream, from: [5.0, 5000.0], toward: 40.0 }
  expect fishery.follow(inshore, at("2027-01-09 18:00")) fails Limit.aground
}

type Jut = Int where -300 <= it <= 300 and it.abs() >= 30
type Flank = Int where 1 <= it <= 20
type WholeDepth = Int where 1 <= it <= 20
type Overlap = Int where 1 <= it <= 40
type Minute = Int where 0 <= it <= 9

// Every section has the bar at the same distance east, so the readings alone say where it is.
test "at a groyne or a creek, a bar stops a net that's over it and none that's beside it" (
  jut: Jut,
  flank: Flank,
  depth: WholeDepth,
  overlap: Overlap,
  minute: Minute,
) {
  (bar_side, is_over) = (each(-1.0, 1.0), each(false, true))

  // The net lies from 400 to 600 m east. The bar dries 5 m, and is 60 m wide at its foot.
  gap = if is_over { -30.0 - F64(overlap) } else { F64(overlap) / 2.0 }
  crest = 500.0 + bar_side * (130.0 + gap)
  outline = [
    (0, 0),
    (5100, 0),
    (5110, 0),
    (5110 + flank, jut),
    (5140, jut),
    (5140 + flank, 0),
    (20_000, 0),
  ]
  river = River.new(outline.map(((north, west)) => {
    crest_m = if is_over and north <= 5100 { F64(depth) } else { -5.0 }
    across = [F64(west), crest - 30.0, crest, crest + 30.0, 1000.0]
    depths: List<(F64, Depth)> =
      across.map(east => (east - F64(west), if east == crest { crest_m } else { F64(depth) }))
    banks_at(F64(north), F64(west)).sounded(depths, Reading { ..plain_water, ebb_toward: 0.0 })
  }))

  drift = brief_fishery_on(river, 6).follow(midstream, at("2027-01-09 21:00").plus(minute))
  expect drift.ending == if is_over { Limit.aground } else { Limit.longest }
}

// Five sections that may step, slant or nearly meet, each with a dry peak of its own.
fn draw_sections(edit rng: random.Rng) -> List<Section> {
  var sections = List<Section>(), norths = vec2(0.0, 0.0)
  bearing: Bearing? = if rng.below(2) == 0 { none } else { 360.0 * rng.float() }
  for _ in 0..5 {
    length = 2.0 * F64(200).pow(rng.float())
    norths += vec2(length, [length, 2.0 * F64(200).pow(rng.float())][rng.below(2)])
    (left, right) = (vec2(0.0, norths.x), vec2(1000.0, norths.y))
    (peak, foot) = (0.3 + 0.4 * rng.float(), 0.01 + 0.2 * rng.float().powi(3))
    depths: List<(F64, Depth)> = [
      (0.0, 10.0),
      (peak - foot, 10.0),
      (peak, -5.0),
      (peak + foot, 10.0),
      (1.0, 10.0),
    ]
    inset = [0.0, 0.6 * rng.float()][rng.below(2)]
    banks = Banks { left: left.mix(right, inset), right }
    in_metres = depths.map(((fraction, depth_m)) => (fraction * banks.width_m(), depth_m))
    sections.push(banks.sounded(in_metres, Reading { ..plain_water, ebb_toward: bearing }))
  }

  sections
}

fn depth_at(river: River, point: Vector) -> F64? {
  river.water_at(try river.find(point), full_ebb).depth_m
}

// Sounds every 20 cm, and so may miss the shallowest spot by a metre or so of depth.
fn is_near_shoal(river: River, from: Vector, to: Vector, metres: F64) -> Bool {
  for east in -90..=90 {
    for north in -90..=90 {
      point = from.mix(to, 0.5) + vec2(F64(east), F64(north)) * 0.2
      if distance_to_link(point, from, to) > metres { continue }
      if depth_at(river, point) is some(depth_m) and depth_m < 2.0 { return true }
    }
  }

  false
}

test "however the river is drawn, a net is stopped just by a shoal that's at it or close by" (
  seed: u64,
) {
  set_time_limit(120s)
  check_soundings(seed)
}

// In each, a link slides along itself as it turns, and so bulges past the lines between its ends.
test "a link that twists is stopped by a bank or a shoal that only its middle reaches" {
  check_soundings(each(12_489, 21_581, 61_378, 111_999))
}

// Sounds the water point by point, around nets of one link that are set and take one step.
fn check_soundings(seed: u64) {
  var rng = random.new(seed)
  sections = draw_sections(edit rng)
  river = River.new(sections)
  for _ in 0..40 {
    Section { left, right, .. } = sections[1 + rng.below(3)]
    on_section = vec2(left[0], left[1]).mix(vec2(right[0], right[1]), rng.float())
    from = on_section + heading(360.0 * rng.float()) * F64(100).pow(rng.float())
    toward = heading(360.0 * rng.float())
    to = from + toward * 10.0
    var net = Net.set(rig_of([panel(10.0)]), from, toward, river, full_ebb) catch e {
      if e is Aground(_) { expect is_near_shoal(river, from, to, 6.0) }
      continue
    }

    _ = net.advance(river, full_ebb, 5.0) catch e {
      if e is Aground(_) { expect is_near_shoal(river, from, to, 6.0 + 5.0) }
      continue
    }

    for i in 0..=20 {
      before = from.mix(to, F64(i) / 20.0)
      after = net.joints[0].position.mix(net.joints[1].position, F64(i) / 20.0)
      for j in 0..=20 {
        expect depth_at(river, before.mix(after, F64(j) / 20.0)) is some(depth_m) and depth_m >= 0.5
      }
    }
  }
}

test "no spot in a patch is shallower than its least depth" (
  depths: [[u8; 3]; 4],
  corners: [(u8, u8); 2],
) {
  var sections = List<Section>()
  for i, row in depths {
    readings = [0, 1, 2].map(j => Reading {
      ..plain_water,
      from_left_m: F64(100 + 300 * j + 40 * i),
      depth_m: F64(row[j]) - 20.0,
    })

    sections.push(banks_at(256.0 / 3.0 * F64(i)).section(readings))
  }

  river = River.new(sections)
  points = corners.map(((east, north)) => vec2(F64(east) * 3.9, F64(north)))
  var patch = Patch.at(river.follow(0, points[0]))
  expect is_close(
    patch.least_depth_m(river, raised_ebb),
    river.water_at(river.follow(0, points[0]), raised_ebb).depth_m,
  )

  patch.include(Patch.at(river.follow(0, points[1])))
  least = patch.least_depth_m(river, raised_ebb)
  for across in 0..=10 {
    for along in 0..=10 {
      east = points[0].mix(points[1], F64(across) / 10.0).x
      north = points[0].mix(points[1], F64(along) / 10.0).y
      expect least <= river.water_at(river.follow(0, vec2(east, north)), raised_ebb).depth_m + 1e-6
    }
  }
}

test "a line that passes either end of a section has crossed a bank" {
  river = River.new([banks_at(0.0).even(), banks_at(1000.0).even()])
  expect crossing(1, vec2(100.0, 990.0), vec2(500.0, 1030.0), river)
    == Patch { first: 1.0, last: 1.0, left: 0.2, right: 0.2 }
  east = each(-1.0, 1001.0)
  expect crossing(1, vec2(east, 990.0), vec2(east, 1010.0), river) fails Edge.bank
}
