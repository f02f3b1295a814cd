// Which way the water runs from one section to the next. Its depth and speed blend along those
// lines.
//
// It follows the banks, keeping its share of the width. But a river doesn't swerve for a step in a
// bank, such as a groyne's side, so there it runs square to the sections.
import ./river { Vector }

// A step is no longer than this share of its width.
const longest_step = 0.1

pub type Reach {
  // The ways that the water takes from the top of the reach to its foot, at its left and its right.
  left: Vector,
  right: Vector,
  // The water that enters at one fraction of the upper section leaves at shift + scale times that
  // fraction of the lower. It's only in a step that the two differ.
  shift: F64 = 0.0,
  scale: F64 = 1.0,
  pub readonly is_step: Bool = false,
}

pub fn Reach.way_down(self, across: F64) -> Vector { @left.mix(@right, across) }

pub fn Reach.on_lower(self, across: F64) -> F64 { @shift + @scale * across }
pub fn Reach.on_upper(self, across: F64) -> F64 { (across - @shift) / @scale }

// Takes the left and right ends of each section. Each two in a row have to enclose a convex reach.
pub fn reaches_between(sections: [(Vector, Vector)]) -> List<Reach> {
  midstream = Midstream(sections.map(((left, right)) => left.mix(right, 0.5)))
  List.filled_by(sections.size - 1, i => {
    (upper, lower) = (sections[i].1 - sections[i].0, sections[i + 1].1 - sections[i + 1].0)
    (left, right) = (sections[i + 1].0 - sections[i].0, sections[i + 1].1 - sections[i].1)
    square = (upper + lower).perpendicular().normalize_or_zero()
    length_m = left.mix(right, 0.5).dot(square)
    width_m = max(upper.length(), lower.length())

    // A step is short, and has a bank that moves further across the river than the reach is long.
    course = midstream.course_around(i, width_m)
    jog_m = max(left.cross(course).abs(), right.cross(course).abs())
    step = min(how_far_over(jog_m, length_m), 1.0 - how_far_over(length_m, longest_step * width_m))
    way = square * length_m

    // Nothing is square to two sections that point against each other.
    if step < 1.0 or upper.dot(lower) <= 0.0 {
      return Reach { left: left.mix(way, step), right: right.mix(way, step) }
    }

    Reach {
      left: way,
      right: way,
      shift: -left.cross(way) / lower.cross(way),
      scale: upper.cross(way) / lower.cross(way),
      is_step: true,
    }
  })
}

// Goes from 0 at the limit to 1 at half as much again. With a sharp limit, a slight jog that took a
// reach over it would decide whether the water swerves for a whole groyne.
fn how_far_over(value: F64, limit: F64) -> F64 { (2.0 * (value / limit - 1.0)).clamp(0.0, 1.0) }

// The line through the middle of each section, and how far down it each one is.
data Midstream { points: List<Vector>, distances: List<F64> }

fn Midstream.new(points: [Vector]) -> Midstream {
  var distances: List<F64> = [0.0]
  for i in 1..points.size {
    distances.push(distances[i - 1] + (points[i] - points[i - 1]).length())
  }

  Midstream { points, distances }
}

// The unit vector from this far above a reach to this far below it.
fn Midstream.course_around(self, reach: Size, metres: F64) -> Vector {
  (@at(@distances[reach + 1] + metres) - @at(@distances[reach] - metres)).normalize_or_zero()
}

// The point that's this far down the line, or the end that it would be beyond.
fn Midstream.at(self, metres: F64) -> Vector {
  next = 1 + @distances[1..@distances.size - 1].partition_point(distance => distance <= metres)
  share = (metres - @distances[next - 1]) / (@distances[next] - @distances[next - 1])
  @points[next - 1].mix(@points[next], share.clamp(0.0, 1.0))
}
