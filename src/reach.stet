// Which way the water runs from one section to the next.
//
// It follows the banks, keeping its share of the width. But a river doesn't swerve for a step in a
// bank, such as a groyne's side, so there it runs square to the sections.
import ./river { Vector }

// A step is no longer than this share of its width.
const longest_step = 0.1

// The ways that the water takes from the top of the reach to its foot, at its left and its right.
pub type Reach { left: Vector, right: Vector }

pub fn Reach.way_down(self, across: F64) -> Vector { @left.mix(@right, across) }

// Takes the left and right ends of each section. Each two in a row have to enclose a convex reach.
pub fn reaches_between(sections: [(Vector, Vector)]) -> List<Reach> {
  midstream = Midstream(sections.map(((left, right)) => left.mix(right, 0.5)))
  List.filled_by(sections.size - 1, i => {
    (upper, lower) = (sections[i], sections[i + 1])
    width_m = max((upper.1 - upper.0).length(), (lower.1 - lower.0).length())
    course = midstream.course_around(i, width_m)
    (left, right) = (lower.0 - upper.0, lower.1 - upper.1)
    square = (upper.1 - upper.0 + lower.1 - lower.0).perpendicular().normalize_or_zero()
    length_m = left.mix(right, 0.5).dot(square)

    // A step is short, and has a bank that moves further across the river than the reach is long.
    jog_m = max(left.cross(course).abs(), right.cross(course).abs())
    step = min(how_far_over(jog_m, length_m), 1.0 - how_far_over(length_m, longest_step * width_m))
    Reach { left: left.mix(square * length_m, step), right: right.mix(square * length_m, step) }
  })
}

// Goes from 0 at the limit to 1 at half as much again. With a sharp limit, a slight jog that took a
// reach over it would decide whether the water swerves for a whole groyne.
fn how_far_over(value: F64, limit: F64) -> F64 { (2.0 * (value / limit - 1.0)).clamp(0.0, 1.0) }

// The line through the middle of each section, and how far down it each one is.
data Midstream { points: List<Vector>, distances: List<F64> }

fn Midstream.new(points: [Vector]) -> Midstream {
  var distances: List<F64> = [0.0]
  for i in 1..points.size {
    distances.push(distances[i - 1] + (points[i] - points[i - 1]).length())
  }

  Midstream { points, distances }
}

// The unit vector from this far above a reach to this far below it.
fn Midstream.course_around(self, reach: Size, metres: F64) -> Vector {
  (@at(@distances[reach + 1] + metres) - @at(@distances[reach] - metres)).normalize_or_zero()
}

// The point that's this far down the line, or the end that it would be beyond.
fn Midstream.at(self, metres: F64) -> Vector {
  next = 1 + @distances[1..@distances.size - 1].partition_point(distance => distance <= metres)
  share = (metres - @distances[next - 1]) / (@distances[next] - @distances[next - 1])
  @points[next - 1].mix(@points[next], share.clamp(0.0, 1.0))
}
