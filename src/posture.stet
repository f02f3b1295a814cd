// The shape that the net has taken, in the terms that a crew would use.
import ./net { Net }
import ./rig { Link }
import ./river { River, Vector }

pub data Posture {
  first_end: Vector,
  last_end: Vector,
  // How far apart the ends are across the current, as a share of the net's length. It's measured
  // that way because a net that lies along the current catches little, however straight it is.
  spread_percent: F64,
  bow_m: F64,   // the furthest that the net is from the straight line between its ends
  sunk_m: F64,  // the furthest that its top is below the surface
  is_folded: Bool,
}

pub fn Posture.of(net: Net, river: River) -> Posture {
  positions = net.joints.map(joint => joint.position)
  first_end = positions[0]
  last_end = positions[positions.size - 1]
  chord = last_end - first_end
  var bow_m = 0.0, sunk_m = 0.0
  for joint in net.joints {
    bow_m = max(bow_m, chord.normalize_or_zero().cross(joint.position - first_end).abs())
    sunk_m = max(sunk_m, joint.hang.sunk_m)
  }

  middle = net.joints[net.joints.size / 2].spot
  Posture {
    first_end,
    last_end,
    spread_percent: 100.0 * river.breadth_of(chord, middle, net.tide) / net.rig.length_m(),
    bow_m,
    sunk_m,
    is_folded: is_folded(net.rig.links, positions),
  }
}

// Whether a panel has turned to point back toward the net's first end.
fn is_folded(links: [Link], positions: [Vector]) -> Bool {
  chord = positions[positions.size - 1] - positions[0]
  var first = 0
  for panel in links.chunks_by(link => link.panel) {
    if chord.dot(positions[first + panel.size] - positions[first]) <= 0.0 { return true }
    first += panel.size
  }

  false
}
