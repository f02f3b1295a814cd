import vectors { vec2 }
import ./helpers/basics { is_close, panel, rig_of }
import ./helpers/rivers { canal, full_ebb }
import ./rig { Panel }
import ./soundings { Aground }

fn set_across(panels: [Panel], river: River) -> Net {
  Net.set(rig_of(panels), vec2(400.0, 1000.0), vec2(1.0, 0.0), river, full_ebb)
}

fn Net.drift(edit self, river: River, steps: Size, seconds: F64 = 5.0) -> Swept {
  var swept = Swept {}
  for _ in 0..steps { swept += @advance(river, full_ebb, seconds) }
  swept
}

test "in an even current the net stays straight, and sweeps its length times its way" {
  river = canal(300.0, [1.0, 1.0])
  var net = set_across([panel(100.0), panel(100.0)], river)
  swept = net.drift(river, 120)
  way = 600.0 * (297.0 / 300.0).pow(1.0 / 7.0)
  for i, joint in net.joints {
    expect is_close(
      (joint.position - vec2(400.0 + 10.0 * F64(i), 1000.0 + way)).length(),
      0.0,
      0.01,
    )
  }

  expect is_close(swept.area_m2, 200.0 * way, 1.0)
  expect is_close(swept.volume_m3, 200.0 * way * 6.0, 10.0)
}

test "a faster midstream bows the net and draws its ends in, however short the steps" {
  river = canal(20.0, [0.5, 1.0, 0.5])
  var net = set_across([panel(200.0)], river), finer = set_across([panel(200.0)], river)
  _ = net.drift(river, 120)
  _ = finer.drift(river, 1200, 0.5)
  expect net.joints[10].position.y > net.joints[0].position.y + 30.0
  expect net.joints[0].position.x > 405.0 and net.joints[20].position.x < 595.0
  for i, joint in net.joints {
    expect (joint.position - finer.joints[i].position).length() < 2.0
  }
}

test "an overweighted panel sinks and lags behind the others" {
  river = canal(15.0, [1.0, 1.0])
  var net = set_across([panel(70.0), panel(60.0, 600.0), panel(70.0)], river)
  _ = net.drift(river, 60)
  expect net.joints[10].hang.sunk_m > 8.0
  expect is_close(net.joints[0].hang.sunk_m, 0.0)  // A trace of the pull reaches even the end.
  expect net.joints[10].position.y < net.joints[0].position.y - 10.0
}

test "a net can't be set on dry ground or over a bank, and stops at the end of the chart" {
  expect set_across([panel(100.0)], canal(0.4, [1.0, 1.0])) fails Aground {}
  river = canal(20.0, [10.0, 10.0])
  expect set_across([panel(601.0)], river) fails Edge.chart_end
  var net = set_across([panel(100.0)], river)
  expect net.drift(river, 400) fails Edge.chart_end
  expect 19_900.0 < net.joints[0].position.y <= 20_000.0
}

test "whatever the panels and the current, no link stretches" (
  sizes: [(u8, u16); 2],
  speeds: [u8; 4],
  depth: u8,
) {
  panels = sizes.map(((length, weight)) => panel(1.0 + F64(length) / 4.0, 1.0 + F64(weight)))
  river = canal(1.0 + F64(depth), speeds.map(speed => F64(speed) / 64.0))
  var net = set_across(panels, river)
  _ = net.drift(river, 24)
  points = net.joints.map(joint => Vec3.of(joint.position, joint.hang.sunk_m))
  for i, link in net.rig.links {
    expect (points[i + 1] - points[i]).length() <= link.length_m + 1e-6
  }
}

test "unlike panels stay in their order across the river as the net bows" (speeds: [u8; 5]) {
  panels = [(20.0, 2.0), (30.0, 8.0), (10.0, 4.0)].map(((length_m, depth_m)) => Panel {
    ..panel(length_m),
    depth_m,
  })

  river = canal(20.0, speeds.map(speed => 0.5 + F64(speed) / 255.0))
  var net = Net.set(rig_of(panels), vec2(470.0, 1000.0), vec2(1.0, 0.0), river, full_ebb)
  _ = net.drift(river, 36)

  // A joint between two panels carries half a link of each.
  expect net.joints.map(joint => joint.strip.depth_m) == [2.0, 2.0, 5.0, 8.0, 8.0, 6.0, 4.0]
  for i in 1..net.joints.size {
    expect net.joints[i - 1].position.x < net.joints[i].position.x
  }
}

test "only the mesh that's off the bed sweeps water" {
  river = canal(2.5, [1.0, 1.0])
  var net = set_across([panel(100.0, 200.0)], river)
  swept = net.drift(river, 12)
  expect swept.area_m2 > 4000.0 and is_close(swept.volume_m3, swept.area_m2 * 2.5)
}

test "the water swept is the same from whichever end the panels are listed" {
  river = canal(300.0, [1.0, 1.0])
  panels = [panel(20.0), Panel { ..panel(20.0), depth_m: 2.0 }]
  var net = set_across(panels, river), mirrored = set_across(panels.reversed(), river)
  expect is_close(net.drift(river, 12).volume_m3, mirrored.drift(river, 12).volume_m3, 0.01)
}

test "half a metre of water is just enough" {
  expect set_across([panel(100.0)], canal(0.499, [1.0, 1.0])) fails Aground {}
  expect set_across([panel(100.0)], canal(0.5, [1.0, 1.0])) succeeds
}
