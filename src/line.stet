// A jointed line whose links can go slack, but can't stretch.
import vectors { Vec3, vec3 }

// A link that's this near its full length is just taut.
const tolerance_m = 1e-7

// Each pull may draw just one more link taut. These are the pulls allowed beyond one for each link.
const spare_pulls = 50

// Draws the joints together until no link is too long. Link i joins joints i and i + 1. A joint
// with more drag gives way less, and the line's own tension can't move its centre of drag sideways.
pub fn tighten(edit joints: [Vec3<F64>], lengths: [F64], drags: [F64]) {
  require joints.size == lengths.size + 1, drags.size == joints.size

  for _ in 0..lengths.size + spare_pulls {
    spans =
      List.filled_by(lengths.size, link => Span(joints[link + 1] - joints[link], lengths[link]))
    if spans.all(span => span.over_m <= tolerance_m) { return }
    for link, tension in tensions_in(spans, drags) {
      joints[link] += spans[link].along * (tension / drags[link])
      joints[link + 1] -= spans[link].along * (tension / drags[link + 1])
    }
  }

  // Pulls may only come close in a tangle. Drawing in from the middle takes up all the rest.
  center = center_of_drag(joints, drags)
  middle = joints.size / 2
  for link in middle..lengths.size {
    joints[link + 1] -= excess(joints[link], joints[link + 1], lengths[link])
  }

  for link in reverse 0..middle {
    joints[link] += excess(joints[link], joints[link + 1], lengths[link])
  }

  shift = center - center_of_drag(joints, drags)
  for edit joint in joints { joint += vec3(shift.x, shift.y, 0.0) }
}

// The unit vector along a link, and by how much it's too long. That's negative if it's slack.
data Span { along: Vec3<F64>, over_m: F64 }

fn Span.new(way: Vec3<F64>, length: F64) -> Span {
  Span { along: way.normalize_or_zero(), over_m: way.length() - length }
}

// The tensions that would bring all of the taut links to their lengths at once, if none turned. A
// link's tension shortens it and stretches its two neighbours, so the equations are tridiagonal,
// and one pass each way solves them.
fn tensions_in(spans: [Span], drags: [F64]) -> List<F64> {
  // After the first pass, a link's tension still lacks this share of the next one's.
  var tensions = List.filled(spans.size, 0.0), shares = List.filled(spans.size, 0.0)
  for link, span in spans {
    if span.over_m < -tolerance_m { continue }
    var give = 1.0 / drags[link] + 1.0 / drags[link + 1], over_m = span.over_m
    if link > 0 {
      coupling = coupling_at(link, spans, drags)
      give -= coupling * shares[link - 1]
      over_m += coupling * tensions[link - 1]
    }

    tensions[link] = over_m / give
    if link + 1 < spans.size { shares[link] = coupling_at(link + 1, spans, drags) / give }
  }

  var next = 0.0
  for link in reverse 0..spans.size {
    tensions[link] = max(tensions[link] + shares[link] * next, 0.0)  // A link can't push.
    next = tensions[link]
  }

  tensions
}

// How far a unit of tension on one side of a joint stretches the link on its other side.
fn coupling_at(joint: Size, spans: [Span], drags: [F64]) -> F64 {
  spans[joint - 1].along.dot(spans[joint].along) / drags[joint]
}

// The part of the way from one joint to the next that a link of this length can't reach.
fn excess(from: Vec3<F64>, to: Vec3<F64>, length: F64) -> Vec3<F64> {
  span = to - from
  if span.length_squared() <= length * length { return Vec3.zero() }
  span * (1.0 - length / span.length())
}

fn center_of_drag(joints: [Vec3<F64>], drags: [F64]) -> Vec3<F64> {
  var sum = Vec3.zero<F64>()
  for i, joint in joints { sum += joint * drags[i] }
  sum / drags.sum()
}
