// Tests of which hazards are too far from the chart. They write a river and a hazard into the
// survey's text and measure in metres, so they share nothing with the grid's checks.
import random
import vectors { vec2 }
import ./hazards { Kind }
import ./helpers/obstacles { Obstacle, gap_between }
import ./helpers/rivers { Banks, banks_at }
import ./helpers/surveys { ferry_survey }
import ./river { Reading, Vector, heading }

// A number from `low` to `high`, of any order of magnitude.
fn any_size(edit rng: random.Rng, low: F64, high: F64) -> F64 {
  low * (high / low).pow(rng.float())
}

// A river of uneven width that bends either way around `center`, as far as a horseshoe.
fn bend_around(center: Vector, edit rng: random.Rng) -> List<Banks> {
  (radius_m, width_m) = (any_size(edit rng, 100.0, 5000.0), any_size(edit rng, 20.0, 5000.0))
  is_clockwise = rng.chance(0.5)
  var sections = List<Banks>(), degrees = 360.0 * rng.float()
  for _ in 0..rng.between(2, 7) {
    degrees += any_size(edit rng, 2.0, 55.0) * if is_clockwise { 1.0 } else { -1.0 }
    outward = vec2(degrees.to_radians().sin(), degrees.to_radians().cos())
    inner = center + outward * (radius_m * (1.0 + rng.float() / 2.0))
    outer = inner + outward * (width_m * (1.0 + rng.float()))
    sections.push(
      if is_clockwise {
        Banks { left: outer, right: inner }
      } else {
        Banks { left: inner, right: outer }
      }
    )
  }

  sections
}

// A snag of any size, or a square, a long strip or a U with `middle` at its middle.
fn obstacle_around(kind: Kind, middle: Vector, edit rng: random.Rng) -> Obstacle {
  if kind == :snag {
    return Obstacle { kind, corners: [middle], radius_m: any_size(edit rng, 0.01, 10_000.0) }
  }

  outlines: List<List<(Int, Int)>> = [
    [(-1, -1), (1, -1), (1, 1), (-1, 1)],
    [(-200, -1), (200, -1), (200, 1), (-200, 1)],
    [(-3, -3), (3, -3), (3, 3), (2, 3), (2, -2), (-2, -2), (-2, 3), (-3, 3)],
  ]

  unit = heading(360.0 * rng.float()) * any_size(edit rng, 1.0, 10_000.0)
  corners = outlines[rng.below(outlines.size)].map(
    ((on, aside)) => middle + unit * F64(on) + unit.perpendicular() * F64(aside)
  )
  Obstacle {
    kind,
    corners: if rng.chance(0.5) { corners } else { corners.reversed() },
    radius_m: 0.0,
  }
}

fn distance_from_chart(obstacle: Obstacle, sections: [Banks]) -> F64 {
  var nearest = F64.infinity()
  for i in 1..sections.size {
    (upper, lower) = (sections[i - 1], sections[i])
    reach = [upper.left, upper.right, lower.right, lower.left]
    nearest = min(nearest, gap_between(reach, obstacle.corners))
  }

  nearest - obstacle.radius_m
}

// The river is dry, since the chart counts whether it's wet or not.
fn mistake_with(obstacle: Obstacle, sections: [Banks], clearance_m: F64) -> Text? {
  dry = Reading { from_left_m: 0.0, depth_m: -20.0, ebb_mps: 0.0, flood_mps: 0.0 }
  ferry_survey.with_river(sections.map(banks => banks.section([dry])))
    .with_only(obstacle)
    .with_crew("clearance_m", "{clearance_m}")
    .mistake()
}

test "a hazard is a mistake just when it's over 100 m more than the clearance from the chart" (
  seed: u64,
) {
  var rng = random.new(seed)
  center = [vec2(0.0, 0.0), vec2(250_000.0, 2_500_000.0), vec2(-7e6, 7e6)][rng.below(3)]
  sections = bend_around(center, edit rng)
  for kind in Kind.all {
    banks = sections[rng.below(sections.size)]
    near = if rng.chance(0.2) { center } else { banks.left.mix(banks.right, rng.float()) }
    middle = near + heading(360.0 * rng.float()) * any_size(edit rng, 50.0, 20_000.0)
    obstacle = obstacle_around(kind, middle, edit rng)

    // Two of the clearances put the limit just over half a metre to either side of the obstacle.
    least_m = distance_from_chart(obstacle, sections) - 100.0
    for clearance_m in [0.0, least_m - 0.501, least_m + 0.501, 10_000.0] {
      if not (0.0 <= clearance_m <= 10_000.0) or (clearance_m - least_m).abs() <= 0.5 { continue }
      mistake = mistake_with(obstacle, sections, clearance_m)
      if clearance_m > least_m {
        expect mistake is none
      } else {
        expect mistake == "the {kind.noun} Obstacle is too far from the chart"
      }
    }
  }
}

test "a hazard on the chart is accepted, though its corners are far from every bank and section" {
  sections = [0.0, 20_000.0].map(north => banks_at(north, east: 5000.0))
  corners: List<(F64, F64)> = each(
    [(2000.0, 9000.0), (3000.0, 9000.0), (2500.0, 9500.0)],
    [(-1e7, 9000.0), (1e7, 9000.0), (1e7, 9001.0)],
    [(-1e7, -1e7), (1e7, -1e7), (1e7, 1e7), (-1e7, 1e7)],
  )

  points = corners.map(((east, north)) => vec2(east, north))
  area = Obstacle { kind: each(Kind.lane, Kind.sanctuary), corners: points, radius_m: 0.0 }
  expect mistake_with(area, sections, 0.0) is none
  snag = Obstacle { kind: :snag, corners: [vec2(2500.0, 9000.0)], radius_m: each(0.0, 10_000.0) }
  expect mistake_with(snag, sections, 0.0) is none
}
