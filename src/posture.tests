import vectors { vec2 }
import ./helpers { canal, is_close, panel, rig_of }
import ./river { Reading, Section, Speed, heading }
import ./tide { Tide }

// Sets a net of four panels across the middle of the river, and lets it drift.
fn posture_after(minutes: Size, speeds: [Speed]) -> Posture {
  river = canal(20.0, speeds)
  tide = Tide { height_m: 0.0, ebb: 1.0 }
  rig = rig_of(List.filled(4, panel(50.0)))
  var net = Net.set(rig, vec2(400.0, 1000.0), vec2(1.0, 0.0), river, tide)
  for _ in 0..minutes * 12 { _ = net.advance(river, tide, 5.0) }
  Posture.of(net, river)
}

test "a net that has just been set is fully spread and straight" {
  posture = posture_after(0, [1.0, 1.0])
  expect posture.first_end == vec2(400.0, 1000.0) and posture.last_end == vec2(600.0, 1000.0)
  expect is_close(posture.spread_percent, 100.0)
  expect posture.bow_m == 0.0 and posture.sunk_m == 0.0 and not posture.is_folded
}

test "a net loses spread as it bows" {
  early = posture_after(10, [0.5, 1.0, 0.5])
  late = posture_after(40, [0.5, 1.0, 0.5])
  expect late.spread_percent < early.spread_percent < 95.0
  expect 100.0 > late.bow_m > early.bow_m > 30.0
  expect not early.is_folded
}

test "a net that has swung to lie along the current is straight, but isn't spread" {
  posture = posture_after(60, [0.2, 1.2])
  expect (posture.last_end - posture.first_end).length() > 199.0
  expect posture.spread_percent < 30.0
}

test "a net is folded if a whole panel points backward, and not for a kink in one" {
  links = rig_of([panel(20.0), panel(20.0), panel(20.0)]).links
  kinked = [0.0, 9.0, 18.0, 17.0, 26.0, 35.0, 44.0].map(x => vec2(x, 0.0))
  folded = [0.0, 9.0, 18.0, 19.0, 17.0, 26.0, 35.0].map(x => vec2(x, 0.0))
  expect not is_folded(links, kinked) and is_folded(links, folded)
}

type Degrees = Int where 0 <= it < 360

test "spread is measured across the channel where the net is, whichever way each points" (
  toward: Degrees,
  is_past_bend: Bool,
) {
  // The river runs north, and then bends to run east.
  readings = [Reading { from_left_m: 500.0, depth_m: 20.0, ebb_mps: 1.0, flood_mps: 1.0 }]
  river = River.new([
    Section { left: [0.0, 0.0], right: [1000.0, 0.0], readings },
    Section { left: [0.0, 1000.0], right: [1000.0, 1000.0], readings },
    Section { left: [0.0, 3000.0], right: [1000.0, 2000.0], readings },
    Section { left: [2000.0, 3000.0], right: [2000.0, 2000.0], readings },
    Section { left: [3000.0, 3000.0], right: [3000.0, 2000.0], readings },
  ])

  (from, channel) = if is_past_bend { (vec2(2500.0, 2500.0), 90) } else { (vec2(500.0, 500.0), 0) }
  rig = rig_of([panel(35.0), panel(120.0)])
  net = Net.set(rig, from, heading(F64(toward)), river, Tide { height_m: 0.0, ebb: 1.0 })
  posture = Posture.of(net, river)
  expect is_close(posture.spread_percent, 100.0 * F64(toward - channel).to_radians().sin().abs())
  expect is_close(posture.bow_m, 0.0) and not posture.is_folded

  // In the bend itself, it doesn't matter which end was set first.
  (middle, along) = (vec2(600.0, 2400.0), heading(F64(toward)))
  spreads = [along, -along].map(way => {
    bent = Net.set(rig_of([panel(200.0)]), middle - way * 100.0, way, river, Tide {
      height_m: 0.0,
      ebb: 1.0,
    })

    Posture.of(bent, river).spread_percent
  })

  expect is_close(spreads[0], spreads[1])
}

test "a net whose middle is swept past one end is found to be folded" {
  river = canal(20.0, [0.1, 0.1, 0.1, 0.1, 0.1, 2.0, 1.0, 1.0, 1.0, 1.0, 1.0])
  tide = Tide { height_m: 0.0, ebb: 1.0 }
  var net =
    Net.set(rig_of(List.filled(20, panel(10.0))), vec2(400.0, 1000.0), vec2(1.0, 0.0), river, tide)
  var has_folded = false
  for _ in 0..120 {
    _ = net.advance(river, tide, 5.0)
    chord = net.joints[20].position - net.joints[0].position
    is_in_order = net.joints.map(joint => joint.position.dot(chord)).is_sorted()
    expect Posture.of(net, river).is_folded == not is_in_order
    if not is_in_order { has_folded = true }
  }

  expect has_folded
}

test "a net is as sunk as its deepest panel" {
  river = canal(15.0, [1.0, 1.0])
  tide = Tide { height_m: 0.0, ebb: 1.0 }
  rig = rig_of([panel(70.0), panel(60.0, 600.0), panel(70.0)])
  var net = Net.set(rig, vec2(400.0, 1000.0), vec2(1.0, 0.0), river, tide)
  for _ in 0..60 { _ = net.advance(river, tide, 5.0) }
  expect Posture.of(net, river).sunk_m >= net.joints[10].hang.sunk_m > 8.0
}
