// A jointed line whose links can go slack, but can't stretch.
import vectors { Vec3, vec3 }

const sweeps = 4

// Draws the joints together until no link is too long. Link i joins joints i and i + 1. A joint
// with more drag gives way less, and the line's own tension can't move its centre of drag sideways.
pub fn tighten(edit joints: [Vec3<F64>], lengths: [F64], drags: [F64]) {
  require joints.size == lengths.size + 1, drags.size == joints.size

  center = center_of_drag(joints, drags)
  for _ in 0..sweeps {
    for link in 0..lengths.size { share_excess(edit joints, link, lengths[link], drags) }
    for link in reverse 0..lengths.size { share_excess(edit joints, link, lengths[link], drags) }
  }

  // Sharing only comes close on a long line. Pulling in from the middle takes up all the rest.
  middle = joints.size / 2
  for link in middle..lengths.size {
    joints[link + 1] -= excess(joints[link], joints[link + 1], lengths[link])
  }

  for link in reverse 0..middle {
    joints[link] += excess(joints[link], joints[link + 1], lengths[link])
  }

  shift = center - center_of_drag(joints, drags)
  for edit joint in joints { joint += vec3(shift.x, shift.y, 0.0) }
}

fn share_excess(edit joints: [Vec3<F64>], link: Size, length: F64, drags: [F64]) {
  over = excess(joints[link], joints[link + 1], length)
  share = drags[link + 1] / (drags[link] + drags[link + 1])
  joints[link] += over * share
  joints[link + 1] -= over * (1.0 - share)
}

// The part of the way from one joint to the next that a link of this length can't reach.
fn excess(from: Vec3<F64>, to: Vec3<F64>, length: F64) -> Vec3<F64> {
  span = to - from
  if span.length_squared() <= length * length { return Vec3.zero() }
  span * (1.0 - length / span.length())
}

fn center_of_drag(joints: [Vec3<F64>], drags: [F64]) -> Vec3<F64> {
  var sum = Vec3.zero<F64>()
  for i, joint in joints { sum += joint * drags[i] }
  sum / drags.sum()
}
