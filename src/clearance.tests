// Tests of the clearance in a bending river. They write each hazard into the survey's text, move
// the net themselves and measure in metres, so they share nothing with the grid's checks.
import random
import vectors { vec2 }
import ./calendar { LocalTime }
import ./drift { Fishery }
import ./hazards { Kind }
import ./helpers/basics { at }
import ./helpers/obstacles { Obstacle, gap_between, obstacle_at }
import ./helpers/surveys { meghna_survey }
import ./net { Net }
import ./plan { Outcome, try_one }
import ./river { Vector, heading, vector_of }
import ./survey { Survey }

const fishing_minutes = 10
const haul_minutes = 20
const last_step = (fishing_minutes + haul_minutes) * 12

// The last two turn about halfway through the haul of the longest drift.
table Phase      | start: Str {
  ebb            | "2027-02-28 12:30"
  flood          | "2027-02-28 18:30"
  ebb_then_flood | "2027-02-28 16:18"
  flood_then_ebb | "2027-02-28 21:12"
}

// The example survey with only this hazard, and its first place moved to `from`.
fn survey_with(obstacle: Obstacle, from: Vector, clearance_m: F64) -> Survey {
  meghna_survey.with_only(obstacle)
    .replacing("[850, 8500]", "[{from.x}, {from.y}]")
    .with_crew("haul_minutes", "{haul_minutes}")
    .with_crew("longest_drift_minutes", "{fishing_minutes}")
    .with_crew("least_spread_percent", "0")
    .with_crew("clearance_m", "{clearance_m}")
    .read()
}

// Where a net is set, and where its joints are at each step of the longest drift and its haul.
data Course { from: Vector, start: LocalTime, steps: List<List<Vector>> }

fn Course.new(from: Vector, start: LocalTime) -> Course {
  survey = meghna_survey.read()
  Fishery { river, tides, rig, .. } = survey.fishery
  first_tide = tides.at(start, 0.0) else panic("the table covers the start")
  var net = Net.set(rig, from, heading(survey.places[0].toward), river, first_tide)
  var steps = List<List<Vector>>()
  for step in 0..=last_step {
    steps.push(net.joints.map(joint => joint.position))
    tide = tides.at(start, (F64(step) + 0.5) / 12.0) else panic("the table covers the drift")
    _ = net.advance(river, tide, 5.0)
  }

  Course { from, start, steps }
}

// Expects the advice to keep the clearance, and to stop the net only for an obstacle that's near.
fn Course.checked_outcome(self, obstacle: Obstacle, clearance_m: F64) -> Outcome {
  survey = survey_with(obstacle, @from, clearance_m)
  outcome = try_one(survey, survey.places[0], @start).outcome
  minutes = (outcome.trip?.out_at else @start.plus(haul_minutes)).minutes - @start.minutes
  if outcome.trip is not none { expect @nearest_pass(obstacle, minutes) > clearance_m }
  if outcome.limit == :longest {
    expect minutes == fishing_minutes + haul_minutes
  } else {
    // The rectangle around a link has its clearance on both axes, and corners that stick out.
    expect outcome.limit == :hazard(obstacle.kind, "Obstacle")
    expect @nearest_pass(obstacle, minutes + 1) < clearance_m * F64(2).sqrt() + 9.0
  }

  outcome
}

fn Course.nearest_pass(self, obstacle: Obstacle, minutes: Int) -> F64 {
  var nearest = F64.infinity()
  for step in 0..minutes * 12 {
    passed = @steps[step] + @steps[step + 1].reversed()
    nearest = min(nearest, gap_between(passed, obstacle.corners))
  }

  nearest - obstacle.radius_m
}

test "on any tide, a recommended net keeps its clearance from a hazard of any kind" (seed: u64) {
  set_time_limit(120s)
  var rng = random.new(seed)
  from = vec2(1350.0 + 150.0 * rng.float(), 3900.0 + 600.0 * rng.float())
  course = Course(from, at(each(Phase.all).start).plus(rng.below(11) - 5))
  for kind in Kind.all {
    // The obstacle is near somewhere that the net gets to in the second half of its course.
    joints = course.steps[last_step - rng.below(last_step / 2)]
    near = joints[[0, rng.below(joints.size), joints.size - 1][rng.below(3)]]
    away = heading(360.0 * rng.float())
    clearance_m = [0.0, 60.0 * rng.float()][rng.below(2)]
    tip = near + away * (2.0 * rng.float() * (clearance_m + 5.0))
    _ = course.checked_outcome(obstacle_at(kind, tip, away, F64(200).pow(rng.float())), clearance_m)
  }
}

test "a hazard counts if the net only nears it as the tide turns during the haul" {
  course = Course(vec2(1400.0, 4200.0), at(each(Phase.ebb_then_flood, Phase.flood_then_ebb).start))
  middle = course.steps.map(joints => joints[joints.size / 2])
  onward = (middle[1] - middle[0]).normalize_or_zero()
  turn = middle.find_max_by(position => position.dot(onward)) else panic("there are steps")
  expect fishing_minutes * 12 < turn < last_step

  for kind in Kind.all {
    // The net is clear both when the haul would begin and when it would end.
    grazed = obstacle_at(kind, middle[turn] + onward * 0.9, onward, 20.0)
    for step in [fishing_minutes * 12, last_step] {
      expect gap_between(course.steps[step] + course.steps[step].reversed(), grazed.corners)
          - grazed.radius_m
        > 10.0
    }

    expect course.checked_outcome(grazed, 1.0).limit == :hazard(kind, "Obstacle")
    beyond = obstacle_at(kind, middle[turn] + onward * 15.0, onward, 20.0)
    expect course.checked_outcome(beyond, 1.0).limit == :longest
  }
}

test "rounding to the grid never eats into the clearance" {
  course = Course(vec2(1400.0 + 0.013 * F64(each(0..8)), 4200.0), at(Phase.flood.start))
  eastmost =
    course.steps.map(joints => joints[0]).max_by(end => end.x) else panic("there are steps")
  for kind in Kind.all {
    obstacle = obstacle_at(kind, eastmost + vec2(25.039, 0.0), vec2(1.0, 0.0), 15.04)
    expect course.checked_outcome(obstacle, 25.04).limit == :hazard(kind, "Obstacle")
  }
}
