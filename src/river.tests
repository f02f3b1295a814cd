import ./helpers/basics { is_close }
import ./helpers/rivers { banks_at }

fn reading(from_left_m: F64, depth_m: Depth, ebb_mps: Speed) -> Reading {
  Reading { from_left_m, depth_m, ebb_mps, flood_mps: ebb_mps / 2.0 }
}

fn deepening() -> River {
  River.new([
    banks_at(0.0).section([reading(500.0, 10.0, 1.0)]),
    banks_at(1000.0).section([reading(500.0, 20.0, 2.0)]),
  ])
}

test "a point leaves by a bank or by an end of the chart" {
  expect deepening().follow(0, vec2(each(-1.0, 1001.0), 500.0)) fails Edge.bank
  expect deepening().follow(0, vec2(500.0, each(-1.0, 1001.0))) fails Edge.chart_end
  expect deepening().find(vec2(-1.0, 500.0)) is none
}

fn Section.point_at(self, fraction: F64) -> Vector {
  vector_of(@left).mix(vector_of(@right), fraction)
}

type Percent = Int where 1 <= it <= 99

test "a spot in a widening bend is found again from its position" (
  along: Percent,
  across: Percent,
) {
  readings = [reading(100.0, 10.0, 1.0)]
  sections = [
    banks_at(0.0).section(readings),
    Section { left: [-100.0, 900.0], right: [1100.0, 1500.0], readings },
    Section { left: [-600.0, 1300.0], right: [-300.0, 2900.0], readings },
  ]

  river = River.new(sections)
  for reach in 0..2 {
    upper = sections[reach].point_at(F64(across) / 100.0)
    point = upper.mix(sections[reach + 1].point_at(F64(across) / 100.0), F64(along) / 100.0)
    spot = river.follow(1 - reach, point)
    expect river.find(point) == spot and spot.reach == reach
    expect is_close(spot.along * 100.0, F64(along)) and is_close(spot.across * 100.0, F64(across))
  }
}

test "sections that are too few, out of order or badly measured are refused" {
  good = banks_at(0.0).section([reading(500.0, 10.0, 1.0)])
  expect River.new([good]) fails Mistake { .. }
  expect River.new([good, banks_at(each(0.0, -5.0)).section(good.readings)]) fails Mistake { .. }
  expect River.new([good, banks_at(9.0).section([])]) fails Mistake {
    message: "section 2 has no readings",
  }

  readings = [reading(500.0, 10.0, 1.0), reading(each(500.0, 400.0, 1001.0), 10.0, 1.0)]
  expect River.new([good, banks_at(9.0).section(readings)]) fails Mistake { .. }
}
