import vectors { vec2 }
import ./calendar { LocalTime }
import ./drift { Minutes, Place }
import ./helpers/basics { at, is_close, panel, rig_of }
import ./helpers/rivers { banks_at, brief_fishery_on, canal, full_ebb, midstream, plain_water }
import ./river { Bearing, Reading, Section, Speed, heading }

// Sets a net of four panels across the middle of the river, and lets it drift.
fn posture_after(minutes: Size, speeds: [Speed]) -> Posture {
  river = canal(20.0, speeds)
  rig = rig_of(List.filled(4, panel(50.0)))
  var net = Net.set(rig, vec2(400.0, 1000.0), vec2(1.0, 0.0), river, full_ebb)
  for _ in 0..minutes * 12 { _ = net.advance(river, full_ebb, 5.0) }
  Posture.of(net, river)
}

test "a net that has just been set is fully spread and straight" {
  posture = posture_after(0, [1.0, 1.0])
  expect posture.first_end == vec2(400.0, 1000.0) and posture.last_end == vec2(600.0, 1000.0)
  expect is_close(posture.spread_percent, 100.0)
  expect posture.bow_m == 0.0 and posture.sunk_m == 0.0 and not posture.is_folded
}

test "a net loses spread as it bows" {
  early = posture_after(10, [0.5, 1.0, 0.5])
  late = posture_after(40, [0.5, 1.0, 0.5])
  expect late.spread_percent < early.spread_percent < 95.0
  expect 100.0 > late.bow_m > early.bow_m > 30.0
  expect not early.is_folded
}

test "a net that has swung to lie along the current is straight, but isn't spread" {
  posture = posture_after(60, [0.2, 1.2])
  expect (posture.last_end - posture.first_end).length() > 199.0
  expect posture.spread_percent < 30.0
}

test "a net is folded if a whole panel points backward, and not for a kink in one" {
  links = rig_of([panel(20.0), panel(20.0), panel(20.0)]).links
  kinked = [0.0, 9.0, 18.0, 17.0, 26.0, 35.0, 44.0].map(x => vec2(x, 0.0))
  folded = [0.0, 9.0, 18.0, 19.0, 17.0, 26.0, 35.0].map(x => vec2(x, 0.0))
  expect not is_folded(links, kinked) and is_folded(links, folded)
}

type Degrees = Int where 0 <= it < 360

test "spread is measured across the channel where the net is, whichever way each points" (
  toward: Degrees,
  is_past_bend: Bool,
) {
  // The river runs north, and then bends to run east.
  readings = [Reading { ..plain_water, from_left_m: 500.0 }]
  river = River.new([
    Section { left: [0.0, 0.0], right: [1000.0, 0.0], readings },
    Section { left: [0.0, 1000.0], right: [1000.0, 1000.0], readings },
    Section { left: [0.0, 3000.0], right: [1000.0, 2000.0], readings },
    Section { left: [2000.0, 3000.0], right: [2000.0, 2000.0], readings },
    Section { left: [3000.0, 3000.0], right: [3000.0, 2000.0], readings },
  ])

  (from, channel) = if is_past_bend { (vec2(2500.0, 2500.0), 90) } else { (vec2(500.0, 500.0), 0) }
  rig = rig_of([panel(35.0), panel(120.0)])
  net = Net.set(rig, from, heading(F64(toward)), river, full_ebb)
  posture = Posture.of(net, river)
  expect is_close(posture.spread_percent, 100.0 * F64(toward - channel).to_radians().sin().abs())
  expect is_close(posture.bow_m, 0.0) and not posture.is_folded

  // In the bend itself, it doesn't matter which end was set first.
  (middle, along) = (vec2(600.0, 2400.0), heading(F64(toward)))
  spreads = [along, -along].map(way => {
    bent = Net.set(rig_of([panel(200.0)]), middle - way * 100.0, way, river, full_ebb)
    Posture.of(bent, river).spread_percent
  })

  expect is_close(spreads[0], spreads[1])
}

test "a net whose middle is swept past one end is found to be folded" {
  river = canal(20.0, [0.1, 0.1, 0.1, 0.1, 0.1, 2.0, 1.0, 1.0, 1.0, 1.0, 1.0])
  var net = Net.set(
    rig_of(List.filled(20, panel(10.0))),
    vec2(400.0, 1000.0),
    vec2(1.0, 0.0),
    river,
    full_ebb,
  )
  var has_folded = false
  for _ in 0..120 {
    _ = net.advance(river, full_ebb, 5.0)
    chord = net.joints[20].position - net.joints[0].position
    is_in_order = net.joints.map(joint => joint.position.dot(chord)).is_sorted()
    expect Posture.of(net, river).is_folded == not is_in_order
    if not is_in_order { has_folded = true }
  }

  expect has_folded
}

test "a net is as sunk as its deepest panel" {
  river = canal(15.0, [1.0, 1.0])
  rig = rig_of([panel(70.0), panel(60.0, 600.0), panel(70.0)])
  var net = Net.set(rig, vec2(400.0, 1000.0), vec2(1.0, 0.0), river, full_ebb)
  for _ in 0..60 { _ = net.advance(river, full_ebb, 5.0) }
  expect Posture.of(net, river).sunk_m >= net.joints[10].hang.sunk_m > 8.0
}

// A current at its hardest, which follows the channel if it has no bearing.
data Stream { tenths_mps: Tenths, toward: Degrees? }
type Tenths = Int where 1 <= it <= 20

// A wide river that runs north, with the same water everywhere.
fn river_with(ebb: Stream, flood: Stream) -> River {
  water = Reading {
    ..plain_water,
    ebb_mps: F64(ebb.tenths_mps) / 10.0,
    flood_mps: F64(flood.tenths_mps) / 10.0,
    ebb_toward: ebb.toward.map(degrees => F64(degrees)),
    flood_toward: flood.toward.map(degrees => F64(degrees)),
  }

  River.new([0.0, 10_000.0].map(north => banks_at(north, east: 10_000.0).even(water)))
}

// The net at each minute. The ebb is hardest at 21:00, and the flood at 03:00.
fn postures_in(river: River, toward: Bearing, start: LocalTime, minutes: Minutes) -> List<Posture> {
  place = Place { name: "midstream", from: [5000.0, 5000.0], toward }
  drift = brief_fishery_on(river, minutes).follow(place, start)
  drift.snapshots[..minutes + 1].map(snapshot => snapshot.posture)
}

fn percent_across(toward: Degrees, stream: Stream) -> F64 {
  100.0 * F64(toward - (stream.toward else 0)).to_radians().sin().abs()
}

test "spread is measured across the ebb on the ebb, and across the flood on the flood" (
  ebb: Stream,
  flood: Stream,
  toward: Degrees,
) {
  (start, running) = each(("2027-01-09 21:00", ebb), ("2027-01-10 03:00", flood))
  for posture in postures_in(river_with(ebb, flood), F64(toward), at(start), 3) {
    expect is_close(posture.spread_percent, percent_across(toward, running))
  }
}

type Offset = Int where 0 <= it <= 390

// A strong ebb keeps running for a while after the tide has begun to rise.
test "a net that's laid along the way that the water carries it isn't spread" (
  bearings: [Degrees?; 2],
  offset: Offset,
) {
  river = river_with(
    Stream { tenths_mps: 20, toward: bearings[0] },
    Stream { tenths_mps: 2, toward: bearings[1] },
  )

  start = at("2027-01-09 18:00").plus(offset)
  ends = postures_in(river, 0.0, start, 1).map(posture => posture.first_end)
  way = ends[1] - ends[0]
  toward = way.x.atan2(way.y).to_degrees() + 180.0
  for posture in postures_in(river, toward, start, 1) { expect posture.spread_percent < 35.0 }
}

// Between an ebb and a flood that aren't opposite, the water swings round through other directions.
test "slack water doesn't cost a net its spread" (ebb: Stream, flood: Stream, toward: Degrees) {
  start = at("2027-01-09 23:55")
  least = min(percent_across(toward, ebb), percent_across(toward, flood))
  river = river_with(ebb, each(flood, Stream { ..flood, tenths_mps: ebb.tenths_mps }))
  for posture in postures_in(river, F64(toward), start, 10) {
    expect posture.spread_percent >= least - 1e-6
  }
}

test "a net that's set at slack water is spread if it's across the current that follows" (
  bearings: [Degrees; 2],
) {
  streams = bearings.map(toward => Stream { tenths_mps: 10, toward })
  (start, coming) = each(("2027-01-09 18:00", bearings[0]), ("2027-01-10 00:00", bearings[1]))
  toward = F64((coming + 90) % 360)
  for posture in postures_in(river_with(streams[0], streams[1]), toward, at(start), 2) {
    expect is_close(posture.spread_percent, 100.0)
  }
}

test "in still water, spread is measured across the channel" {
  expect is_close(posture_after(1, [0.0, 0.0]).spread_percent, 100.0)
}
